CRABS ON THE ROAD
>o< came today   >#< waited overnight   Each is 1 crab.

+in -out              forest        | road                | sea
Wednesday, January …       >o<>o<>o<|                  >o<|>o<>o< ~    ___/[][]\>o<___
+9 -6                 ^^^  >o<>o<>o<|          :       >o<|>o<>o< ~~   [=(O)=====(O)=>
3 left                ^   ^>o<>o<>o<|                  >o<|>o<>o<~   "Five minutes, tops."
Thu                           >o<>o<|                  >o<|>o<>o<      ___/[][]\>o<___
+4 -6                    ^^^   ^ >o<|          :          |>o<>o<      [=(O)=====(O)=>
1 left               ^   ^   ^   >o<|                     |>o<>o< ~  "The horn is no use."
Fri                    ^          ^^|                     |>o<~   ~~   - ___/[][]\______
+0 -1                       ^^^   ^ |          :          |      ~     = [=(O)=====(O)=>
clear                 ^^^   ^   ^   |                     | ~        "She starts!"
day 4                 ^ >o<>o<>o<>o<|               >o<>o<|>o<>o<        ___/[][]\>o<___
+12 -6                  >o<>o<>o<>o<|          :    >o<>o<|>o<>o< ~      [=(O)=====(O)=>
6 left                  >o<>o<>o<>o<|               >o<>o<|>o<>o< ~~ "After you, señora."
day 5                ^   ^   ^   >o<|                  >o<|>o<>o<~       ___/[][]\>o<>o<
+3 -6                  ^         >o<|          :       >o<|>o<>o<        [=(O)=====(O)=>
3 left                      ^^^  >o<|                  >o<|>o<>o<    "I have a wedding!"
day 6                 ^^^   ^   ^   |                     |>o< ~~ ~      - ___/[][]\______
+0 -3                 ^   ^         |          :          |>o<~   ~~     = [=(O)=====(O)=>
clear                          ^^^  |                     |>o<   ~   "¡Por fin! ¡Vamos!"

28 crabs arrived: 28 in the sea, 0 on the road.
At 6 a day, the sedan moved on 2 of 6 days.
Longest jam: 2 days, from Wednesday, January …, when 9 crabs arrived.
Smallest daily pace that would have kept him moving: 12
