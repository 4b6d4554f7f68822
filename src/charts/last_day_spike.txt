CRABS ON THE ROAD
>o< came today   >#< waited overnight   >!< late   Each is up to 167 crabs.

+in -out    forest        | road                | sea
2027-01-04        ^^^  >o<|                     |>o< ~~ ~    - ___/[][]\______
+300 -300   ^^^   ^   ^>o<|          :          |>o<~   ~~   = [=(O)=====(O)=>
clear       ^   ^         |                     |      ~   "Havana by lunch!"
2027-01-05           ^^^  |                     | ~            - ___/[][]\______
+0 -0          ^^^   ^   ^|          :          | ~~ ~         = [=(O)=====(O)=>
clear      ^   ^   ^      |                     |~   ~~ ~  "Listen to her purr."
2027-01-06 >o<>o<>o<>o<>o<|      >o<>o<>o<>o<>o<|>o<~   ~~       ___/[][]\>o<___
+2500 -400 >o<>o<>o<>o<>o<|         >o<>o<>o<>o<|>o<   ~         [=(O)=====(O)=>
2100 left  >o<>o<>o<>o<>o<|         >o<>o<>o<>o<|>o<       "Five minutes, tops."

2,800 crabs arrived: 700 in the sea, 2,100 on the road.
At 400 a day, the sedan moved on 2 of 3 days.
Longest jam: 1 day so far, from 2027-01-06, when 2,500 crabs arrived.
Within 3 days: 700 crossed on time (100%) and 0 crossed late.
Still on the road: 1,200 will cross on time and 900 late, the last in 6 days.
Longest wait: 6 days, for crabs from 2027-01-06.
Smallest daily pace with no crab late: 625
Smallest daily pace that would have kept him moving: 2,500
