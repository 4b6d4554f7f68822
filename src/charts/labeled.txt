CRABS ON THE ROAD
>o< came today   >#< waited overnight   Each is up to 2 crabs.

+in -out    forest        | road                | sea
Jan 5             ^^>o<>o<|                     |>o<>o< ~    - ___/[][]\______
+7 -7       ^^^   ^   ^>o<|          :          |>o<~   ~~   = [=(O)=====(O)=>
clear       ^   ^      >o<|                     |>o<   ~   "Havana by lunch!"
Jan 6         >o<>o<>o<>o<|               >o<>o<|>o<>o<        ___/[][]\>o<___
+20 -12        ^^>o<>o<>o<|          :       >o<|>o<>o<        [=(O)=====(O)=>
8 left     ^   ^ >o<>o<>o<|                  >o<|>o<>o< ~  "Five minutes, tops."
Week 1       ^         >o<|                     |>o<>o< ~~     - ___/[][]\______
+3 -11            ^^^  >o<|          :          |>o<>o<~       = [=(O)=====(O)=>
clear       ^^^   ^   ^   |                     |>o<>o<    "She starts!"
Q1          ^   ^   >o<>o<|                     |>o<>o<    - ___/[][]\______
+7 -7                ^^>o<|          :          |>o< ~~ ~  = [=(O)=====(O)=>
clear          ^^^   ^ >o<|                     |>o<~   ~~ "Listen to her purr."
2027-01-09 ^   ^   ^   >o<|                     |>o<   ~     - ___/[][]\______
+4 -4        ^         >o<|          :          |>o<         = [=(O)=====(O)=>
clear             ^^^   ^ |                     | ~~ ~     "What a coast."

41 crabs arrived: 41 in the sea, 0 on the road.
At 12 a day, the sedan moved on 4 of 5 days.
Longest jam: 1 day, from Jan 6, when 20 crabs arrived.
Smallest daily pace that would have kept him moving: 20
