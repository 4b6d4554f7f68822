CRABS ON THE ROAD
>o< came today   >#< waited overnight   >!< late   Each is up to 2 crabs.

+in -out  forest        | road                | sea
Mon             ^^^  >o<|               >#<>#<|>o< ~~ ~    ___/[][]\>#<___
+1 -4     ^^^   ^   ^   |          :    >o<>#<|>o<~   ~~   [=(O)=====(O)=>
8 left    ^   ^         |                  >#<|      ~   "Five minutes, tops."
Tue                ^^^  |                  >!<|>o<         ___/[][]\>#<>#<
+0 -4        ^^^   ^   ^|          :       >!<|>o< ~       [=(O)=====(O)=>
3/4 late ^   ^   ^      |                     |~   ~~ ~  "The horn is no use."
Wed        ^          ^^|                     |>o<~   ~~   - ___/[][]\______
+0 -4           ^^^   ^ |          :          |>o<   ~     = [=(O)=====(O)=>
clear     ^^^   ^   ^   |                     | ~        "She starts!"
Thu       ^   ^      >o<|                     |>o< ~         - ___/[][]\______
+2 -2              ^^^  |          :          |~   ~~ ~      = [=(O)=====(O)=>
clear        ^^^   ^   ^|                     |   ~   ~~ "Havana by lunch!"
Fri      ^   ^ >o<>o<>o<|            >o<>o<>o<|>o<   ~         ___/[][]\>o<___
+18 -4     ^   >o<>o<>o<|          :    >o<>o<|>o<             [=(O)=====(O)=>
14 left        >o<>o<>o<|               >o<>o<| ~~ ~     "After you, señora."

11 crabs were waiting and 21 arrived: 18 in the sea, 14 on the road.
At 4 a day, the sedan moved on 2 of 5 days.
Longest jam: 2 days, from Mon, when 11 crabs were waiting and 1 arrived.
Within 2 days: 15 crossed on time (83%) and 3 crossed late.
Still on the road: 8 will cross on time and 6 late, the last in 4 days.
Longest wait: 4 days, for crabs from Fri.
Smallest daily pace with no crab late: 6
Smallest daily pace that would have kept him moving: 18
