CRABS ON THE ROAD
>o< came today   >#< waited overnight   >!< late   Each is 1 crab.

+in -out  forest        | road                | sea
day 1           ^^>o<>o<|                     |>o<>o< ~    - ___/[][]\______
+5 -5     ^^^   ^ >o<>o<|          :          |>o<>o< ~~   = [=(O)=====(O)=>
clear     ^   ^      >o<|                     |>o<   ~   "Havana by lunch!"
day 2              ^^^  |                     | ~            - ___/[][]\______
+0 -0        ^^^   ^   ^|          :          | ~~ ~         = [=(O)=====(O)=>
clear    ^   ^   ^      |                     |~   ~~ ~  "Listen to her purr."
day 3      ^      >o<>o<|                     |>o<>o< ~~ - ___/[][]\______
+4 -4           ^^^  >o<|          :          |>o<   ~   = [=(O)=====(O)=>
clear     ^^^   ^   ^>o<|                     |>o<       "What a coast."

9 crabs arrived: 9 in the sea, 0 on the road.
At 5 a day, the sedan moved on 3 of 3 days.
Within 2 days: 9 crossed on time (100%) and 0 crossed late.
Smallest daily pace with no crab late: 2
Smallest daily pace that would have kept him moving: 5
