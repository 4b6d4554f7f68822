CRABS ON THE ROAD
>o< came today   >#< waited overnight   >!< late   Each is up to 2 crabs.

+in -out   forest        | road                | sea
Mon          >o<>o<>o<>o<|            >o<>o<>o<|>o< ~~ ~    ___/[][]\>o<___
+20 -6     ^^^  >o<>o<>o<|          :    >o<>o<|>o<~   ~~   [=(O)=====(O)=>
14 left    ^   ^>o<>o<>o<|               >o<>o<|>o<   ~   "Five minutes, tops."
Tue                 ^^>o<|               >!<>!<|>o<         ___/[][]\>#<>#<
+4 -6         ^^^   ^ >o<|          :    >o<>!<|>o< ~       [=(O)=====(O)=>
8/12 late ^   ^   ^      |               >o<>!<|>o< ~~ ~  "The horn is no use."
Wed         ^         >o<|               >o<>!<|>o<~   ~~   >#</[][]\>#<>#<
+5 -6            ^^^  >o<|          :    >o<>!<|>o<   ~     [=(O)=====(O)=>
6/11 late  ^^^   ^   ^>o<|               >o<>!<|>o<       "A peso each to go."
Thu        ^   ^      >o<|               >o<>!<|>o< ~       >#</[][]\>#<>#<
+1 -6               ^^^  |          :       >!<|>o< ~~ ~    [=(O)=====(O)=>
5/6 late      ^^^   ^   ^|                  >!<|>o<~   ~~ "Not the wipers!"
Fri       ^   ^ >o<>o<>o<|            >o<>o<>o<|>o<   ~     >o</[][]\>o<>o<
+16 -6      ^   >o<>o<>o<|          : >o<>o<>o<|>o<         [=(O)=====(O)=>
16 left          ^^>o<>o<|               >o<>o<|>o< ~     "Engine's off."

46 crabs arrived: 30 in the sea, 16 on the road.
At 6 a day, the sedan moved on 0 of 5 days.
Longest jam: 5 days so far, from Mon, when 20 crabs arrived.
Within 1 day: 13 crossed on time (43%) and 17 crossed late.
Still on the road: 6 will cross on time and 10 late, the last in 3 days.
Longest wait: 3 days, for crabs from Mon.
Smallest daily pace with no crab late: 10
Smallest daily pace that would have kept him moving: 20
