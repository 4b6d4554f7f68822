CRABS ON THE ROAD
>o< came today   >#< waited overnight   Each is up to 2 crabs.

+in -out  forest        | road                | sea
day 1           ^^>o<>o<|                     |>o<>o< ~    - ___/[][]\______
+8 -8     ^^^   ^   ^>o<|          :          |>o<~   ~~   = [=(O)=====(O)=>
clear     ^   ^      >o<|                     |>o<   ~   "Havana by lunch!"
day 2       >o<>o<>o<>o<|               >o<>o<|>o<>o<        ___/[][]\>o<___
+20 -12      ^^>o<>o<>o<|          :       >o<|>o<>o<        [=(O)=====(O)=>
8 left   ^   ^ >o<>o<>o<|                  >o<|>o<>o< ~  "Five minutes, tops."
day 3      ^      >o<>o<|                  >o<|>o<>o< ~~     ___/[][]\>o<>o<
+9 -12          ^^>o<>o<|          :       >o<|>o<>o<~       [=(O)=====(O)=>
5 left    ^^^   ^   ^>o<|                  >o<|>o<>o<    "The horn is no use."
day 4     ^   ^   >o<>o<|                     |>o<>o<        - ___/[][]\______
+7 -12             ^^>o<|          :          |>o<>o< ~      = [=(O)=====(O)=>
clear        ^^^   ^ >o<|                     |>o<>o< ~~ "She starts!"
day 5    ^   ^   ^   >o<|                     |>o<   ~   - ___/[][]\______
+6 -6      ^         >o<|          :          |>o<       = [=(O)=====(O)=>
clear           ^^^  >o<|                     |>o< ~     "Listen to her purr."

50 crabs arrived: 50 in the sea, 0 on the road.
At 12 a day, the sedan moved on 3 of 5 days.
Longest jam: 2 days, from day 2, when 20 crabs arrived.
Smallest daily pace that would have kept him moving: 20
