CRABS ON THE ROAD
>o< came today   >#< waited overnight   >!< late   Each is 1 crab.

+in -out  forest        | road                | sea
day 1          >o<>o<>o<|               >!<>!<|>o< ~~ ~    ___/[][]\>o<___
+8 -3     ^^^  >o<>o<>o<|          :    >!<>!<|>o<~   ~~   [=(O)=====(O)=>
5/5 late  ^   ^   >o<>o<|                  >!<|>o<   ~   "Five minutes, tops."
day 2              ^^>o<|               >!<>!<|>o<         ___/[][]\>#<>#<
+2 -3        ^^^   ^ >o<|          :       >!<|>o< ~       [=(O)=====(O)=>
4/4 late ^   ^   ^      |                  >!<|>o< ~~ ~  "The horn is no use."
day 3      ^          ^^|                  >!<|>o<~   ~~   ___/[][]\>#<___
+0 -3           ^^^   ^ |          :          |>o<   ~     [=(O)=====(O)=>
1/1 late  ^^^   ^   ^   |                     |>o<       "A peso each to go."
day 4     ^   ^         |                     |>o< ~       - ___/[][]\______
+0 -1              ^^^  |          :          |~   ~~ ~    = [=(O)=====(O)=>
clear        ^^^   ^   ^|                     |   ~   ~~ "She starts!"

10 crabs arrived: 10 in the sea, 0 on the road.
At 3 a day, the sedan moved on 1 of 4 days.
Longest jam: 3 days, from day 1, when 8 crabs arrived.
Within 0 days: 3 crossed on time (30%) and 7 crossed late.
Longest wait: 2 days, for crabs from day 1.
Smallest daily pace with no crab late: 8
Smallest daily pace that would have kept him moving: 8
