CRABS ON THE ROAD
>o< came today   >#< waited overnight   >!< late   Each is 1 crab.

+in -out  forest        | road                | sea
day 1           ^^^  >o<|                  >o<|~   ~~ ~    ___/[][]\>o<___
+2 -0     ^^^   ^   ^>o<|          :       >o<|   ~   ~~   [=(O)=====(O)=>
2 left    ^   ^         |                     |      ~   "Five minutes, tops."
day 2              ^^^  |                  >!<| ~          ___/[][]\>#<>#<
+0 -0        ^^^   ^   ^|          :       >!<| ~~ ~       [=(O)=====(O)=>
2/2 late ^   ^   ^      |                     |~   ~~ ~  "The horn is no use."
day 3      ^         >o<|               >o<>!<|   ~   ~~   >o</[][]\>#<>#<
+3 -0           ^^^  >o<|          :    >o<>!<|      ~     [=(O)=====(O)=>
2/5 late  ^^^   ^   ^>o<|                  >o<| ~        "A peso each to go."

5 crabs arrived: 0 in the sea, 5 on the road.
At 0 a day, the sedan moved on 0 of 3 days.
Longest jam: 3 days so far, from day 1, when 2 crabs arrived.
Within 1 day: 0 crossed on time and 0 crossed late.
Still on the road: 5 will never cross.
Smallest daily pace with no crab late: 2
Smallest daily pace that would have kept him moving: 3
