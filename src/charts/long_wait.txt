CRABS ON THE ROAD
>o< came today   >#< waited overnight   >!< late   Each is up to 200,000,000,000 crabs.

+in -out            forest        | road                | sea
day 1              >o<>o<>o<>o<>o<|      >o<>o<>o<>o<>o<|>o< ~~ ~    ___/[][]\>o<___
+3000000000000 -1  >o<>o<>o<>o<>o<|      >o<>o<>o<>o<>o<|   ~   ~~   [=(O)=====(O)=>
2999999999999 left >o<>o<>o<>o<>o<|      >o<>o<>o<>o<>o<|      ~   "Five minutes, tops."

3,000,000,000,000 crabs arrived: 1 in the sea, 2,999,999,999,999 on the road.
At 1 a day, the sedan moved on 0 of 1 day.
Longest jam: 1 day so far, from day 1, when 3,000,000,000,000 crabs arrived.
Within 1,000,000,000,000 days: 1 crossed on time (100%) and 0 crossed late.
Still on the road: 1,000,000,000,000 will cross on time and 1,999,999,999,999 late, the last in 2,999,999,999,999 days.
Longest wait: 2,999,999,999,999 days, for crabs from day 1.
Smallest daily pace with no crab late: 3
Smallest daily pace that would have kept him moving: 3,000,000,000,000
