CRABS ON THE ROAD
>o< came today   >#< waited overnight   Each is 1 crab.

+in -out  forest        | road                | sea
Mon      >o<>o<>o<>o<>o<|            >o<>o<>o<|>o<>o< ~    ___/[][]\>o<___
+15 -6   >o<>o<>o<>o<>o<|          : >o<>o<>o<|>o<>o< ~~   [=(O)=====(O)=>
9 left   >o<>o<>o<>o<>o<|            >o<>o<>o<|>o<>o<~   "Five minutes, tops."
Tue               >o<>o<|            >o<>o<>#<|>o<>o<      ___/[][]\>#<>#<
+4 -6        ^^^   ^ >o<|          :    >o<>#<|>o<>o<      [=(O)=====(O)=>
7 left   ^   ^   ^   >o<|               >o<>#<|>o<>o< ~  "The horn is no use."
Wed        ^      >o<>o<|               >o<>#<|>o<>o< ~~   >o</[][]\>#<>o<
+5 -6           ^^>o<>o<|          :    >o<>o<|>o<>o<~     [=(O)=====(O)=>
6 left    ^^^   ^   ^>o<|               >o<>o<|>o<>o<    "A peso each to go."
Thu       ^   ^   >o<>o<|               >o<>o<|>o<>o<      >o</[][]\>o<>o<
+4 -6              ^^>o<|          :       >o<|>o<>o< ~    [=(O)=====(O)=>
4 left       ^^^   ^ >o<|                  >o<|>o<>o< ~~ "Not the wipers!"
Fri      ^   ^   ^   >o<|                     |>o<>o<~     - ___/[][]\______
+1 -5      ^          ^^|          :          |>o<>o<      = [=(O)=====(O)=>
clear           ^^^   ^ |                     |>o< ~     "She starts!"

29 crabs arrived: 29 in the sea, 0 on the road.
At 6 a day, the sedan moved on 1 of 5 days.
Longest jam: 4 days, from Mon, when 15 crabs arrived.
Smallest daily pace that would have kept him moving: 15
