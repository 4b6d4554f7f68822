CRABS ON THE ROAD
>o< came today   >#< waited overnight   Each is up to 12 crabs.

+in -out    forest        | road                | sea
2026-12-31        ^^^  >o<|                     |>o< ~~ ~    - ___/[][]\______
+8 -8       ^^^   ^   ^   |          :          |   ~   ~~   = [=(O)=====(O)=>
clear       ^   ^         |                     |      ~   "Havana by lunch!"
2027-01-04          >o<>o<|                     |>o<>o<        - ___/[][]\______
+40 -40        ^^^   ^ >o<|          :          |>o< ~         = [=(O)=====(O)=>
clear      ^   ^   ^   >o<|                     |>o< ~~ ~  "Listen to her purr."
09:30        ^>o<>o<>o<>o<|                  >o<|>o<>o<>o<       ___/[][]\>o<___
+120 -100        >o<>o<>o<|          :       >o<|>o<>o<>o<       [=(O)=====(O)=>
20 left     ^^^  >o<>o<>o<|                     |>o<>o<>o< "Five minutes, tops."
09:30       ^ >o<>o<>o<>o<|                  >o<|>o<>o<>o<       ___/[][]\>o<>o<
+110 -100        >o<>o<>o<|          :       >o<|>o<>o<>o<       [=(O)=====(O)=>
30 left        ^^>o<>o<>o<|                  >o<|>o<>o<>o< "The horn is no use."
day 5      ^   ^   ^   >o<|                     |>o<>o<~   - ___/[][]\______
+9 -39       ^          ^^|          :          |>o<       = [=(O)=====(O)=>
clear             ^^^   ^ |                     |>o< ~     "She starts!"
day 6       ^^^   ^   ^>o<|                     |>o< ~~ ~    - ___/[][]\______
+7 -7       ^   ^         |          :          |   ~   ~~   = [=(O)=====(O)=>
clear                ^^^  |                     |      ~   "What a coast."
day 7          ^^^   ^ >o<|                     |>o<           - ___/[][]\______
+3 -3      ^   ^   ^      |          :          | ~~ ~         = [=(O)=====(O)=>
clear        ^          ^^|                     |~   ~~ ~  "Not bad for a '55."

297 crabs arrived: 297 in the sea, 0 on the road.
At 100 a day, the sedan moved on 5 of 7 days.
Longest jam: 2 days, from 09:30, when 120 crabs arrived.
Smallest daily pace that would have kept him moving: 120
