CRABS ON THE ROAD
>o< came today   >#< waited overnight   Each is 1 crab.

+in -out  forest        | road                | sea
Mon             ^^^  >o<|               >o<>#<|>o<>o< ~    ___/[][]\>#<___
+3 -6     ^^^   ^   ^>o<|          :    >o<>#<|>o<>o< ~~   [=(O)=====(O)=>
5 left    ^   ^      >o<|                  >o<|>o<>o<~   "Five minutes, tops."
Tue               >o<>o<|                  >o<|>o<>o<      ___/[][]\>o<>o<
+4 -6        ^^^   ^ >o<|          :       >o<|>o<>o<      [=(O)=====(O)=>
3 left   ^   ^   ^   >o<|                  >o<|>o<>o< ~  "The horn is no use."
Wed      >o<>o<>o<>o<>o<|         >o<>o<>o<>o<|>o<>o< ~~   >o</[][]\>o<>o<
+14 -6   >o<>o<>o<>o<>o<|         >o<>o<>o<>o<|>o<>o<~     [=(O)=====(O)=>
11 left   ^^>o<>o<>o<>o<|            >o<>o<>o<|>o<>o<    "A peso each to go."
Thu       ^   ^      >o<|               >#<>#<|>o<>o<      >#</[][]\>#<>#<
+1 -6              ^^^  |          :    >#<>#<|>o<>o< ~    [=(O)=====(O)=>
6 left       ^^^   ^   ^|               >o<>#<|>o<>o< ~~ "Not the wipers!"
Fri      ^   ^   ^      |                     |>o<>o<~     - ___/[][]\______
+0 -6      ^          ^^|          :          |>o<>o<      = [=(O)=====(O)=>
clear           ^^^   ^ |                     |>o<>o<    "She starts!"

8 crabs were waiting and 22 arrived: 30 in the sea, 0 on the road.
At 6 a day, the sedan moved on 1 of 5 days.
Longest jam: 4 days, from Mon, when 8 crabs were waiting and 3 arrived.
Smallest daily pace that would have kept him moving: 14
