CRABS ON THE ROAD
>o< came today   >#< waited overnight   >!< late   Each is 1 crab.

+in -out  forest        | road                | sea
Mon             ^^>o<>o<|                  >!<|>o<>o< ~    ___/[][]\>o<___
+5 -6     ^^^   ^ >o<>o<|          :       >!<|>o<>o< ~~   [=(O)=====(O)=>
2/2 late  ^   ^      >o<|                     |>o<>o<~   "Five minutes, tops."
Tue                ^^>o<|                     |>o<>o<      - ___/[][]\______
+2 -4        ^^^   ^ >o<|          :          |>o< ~       = [=(O)=====(O)=>
clear    ^   ^   ^      |                     |>o< ~~ ~  "She starts!"

3 crabs were waiting and 7 arrived: 10 in the sea, 0 on the road.
At 6 a day, the sedan moved on 1 of 2 days.
Longest jam: 1 day, from Mon, when 3 crabs were waiting and 5 arrived.
Within 0 days: 5 crossed on time (50%) and 5 crossed late.
Longest wait: 1 day, for crabs from before Mon.
Smallest daily pace with no crab late: none, since the backlog is already late.
Smallest daily pace that would have kept him moving: 8
