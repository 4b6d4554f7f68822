CRABS ON THE ROAD
>o< came today   >#< waited overnight   >!< late   Each is up to 2 crabs.

+in -out    forest        | road                | sea
2027-01-04        ^^^   ^ |               >#<>#<|>o< ~~ ~    ___/[][]\>#<___
+0 -5       ^^^   ^   ^   |          :    >#<>#<|>o<~   ~~   [=(O)=====(O)=>
11 left     ^   ^         |               >#<>#<|>o<   ~   "Five minutes, tops."
2027-01-05           ^^>o<|               >o<>#<|>o<         ___/[][]\>#<>#<
+1 -5          ^^^   ^   ^|          :       >#<|>o< ~       [=(O)=====(O)=>
7 left     ^   ^   ^      |                  >#<|>o< ~~ ~  "The horn is no use."
2027-01-06   ^          ^^|                  >!<|>o<~   ~~   ___/[][]\>#<>#<
+0 -5             ^^^   ^ |          :          |>o<   ~     [=(O)=====(O)=>
1/2 late    ^^^   ^   ^   |                     |>o<       "A peso each to go."
2027-01-07  ^   ^      >o<|                     |>o< ~       - ___/[][]\______
+2 -4                ^^^  |          :          |>o< ~~ ~    = [=(O)=====(O)=>
clear          ^^^   ^   ^|                     |   ~   ~~ "She starts!"
2027-01-08 ^  >o<>o<>o<>o<|            >o<>o<>o<|>o<   ~       ___/[][]\>o<___
+23 -5       ^>o<>o<>o<>o<|          : >o<>o<>o<|>o<           [=(O)=====(O)=>
18 left       >o<>o<>o<>o<|            >o<>o<>o<|>o< ~     "After you, señora."

16 crabs were waiting and 26 arrived: 24 in the sea, 18 on the road.
At 5 a day, the sedan moved on 1 of 5 days.
Longest jam: 3 days, from 2027-01-04, when 16 crabs were waiting and 0 arrived.
Within 3 days: 23 crossed on time (95%) and 1 crossed late.
Still on the road: 15 will cross on time and 3 late, the last in 4 days.
Longest wait: 4 days, for crabs from before 2027-01-04.
Smallest daily pace with no crab late: 6
Smallest daily pace that would have kept him moving: 23
