CRABS ON THE ROAD
>o< came today   >#< waited overnight   Each is 1 crab.

+in -out  forest        | road                | sea
day 1           ^^^  >o<|                     |>o< ~~ ~    - ___/[][]\______
+2 -3     ^^^   ^   ^>o<|          :          |>o<~   ~~   = [=(O)=====(O)=>
clear     ^   ^         |                     |>o<   ~   "Havana by lunch!"
day 2          >o<>o<>o<|               >o<>o<|>o<>o<        ___/[][]\>o<___
+9 -5        ^^>o<>o<>o<|          :       >o<|>o<>o<        [=(O)=====(O)=>
4 left   ^   ^ >o<>o<>o<|                  >o<|>o< ~~ ~  "Five minutes, tops."
day 3      ^         >o<|                  >o<|>o<>o< ~~     ___/[][]\>o<>o<
+3 -5           ^^^  >o<|          :       >o<|>o<>o<~       [=(O)=====(O)=>
2 left    ^^^   ^   ^>o<|                     |>o<       "The horn is no use."

1 crab was waiting and 14 arrived: 13 in the sea, 2 on the road.
At 5 a day, the sedan moved on 1 of 3 days.
Longest jam: 2 days so far, from day 2, when 9 crabs arrived.
Smallest daily pace that would have kept him moving: 9
