CRABS ON THE ROAD
>o< came today   >#< waited overnight   Each is 1 crab.

+in -out  forest        | road                | sea
Mon            >o<>o<>o<|                  >o<|>o<>o< ~    ___/[][]\>o<___
+9 -6     ^^^  >o<>o<>o<|          :       >o<|>o<>o< ~~   [=(O)=====(O)=>
3 left    ^   ^>o<>o<>o<|                  >o<|>o<>o<~   "Five minutes, tops."
Tue                ^^>o<|                     |>o<>o<      - ___/[][]\______
+2 -5        ^^^   ^ >o<|          :          |>o<>o<      = [=(O)=====(O)=>
clear    ^   ^   ^      |                     |>o< ~~ ~  "She starts!"

11 crabs arrived: 11 in the sea, 0 on the road.
At 6 a day, the sedan moved on 1 of 2 days.
Longest jam: 1 day, from Mon, when 9 crabs arrived.
Smallest daily pace that would have kept him moving: 9
