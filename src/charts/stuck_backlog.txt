CRABS ON THE ROAD
>o< came today   >#< waited overnight   Each is up to 135 crabs.

+in -out   forest        | road                | sea
Mon              ^^^   ^ |            >#<>#<>#<|~   ~~ ~    ___/[][]\>#<___
+0 -0      ^^^   ^   ^   |          : >#<>#<>#<|   ~   ~~   [=(O)=====(O)=>
1200 left  ^   ^         |            >#<>#<>#<|      ~   "Five minutes, tops."
Tue          >o<>o<>o<>o<|>o<>o<>o<>o<>#<>#<>#<| ~          ___/[][]\>#<>#<
+1500 -0     >o<>o<>o<>o<|>o<>o<>o<>o<>#<>#<>#<| ~~ ~       [=(O)=====(O)=>
2700 left ^  >o<>o<>o<>o<|>o<>o<>o<>o<>#<>#<>#<|~   ~~ ~  "The horn is no use."

1,200 crabs were waiting and 1,500 arrived: 0 in the sea, 2,700 on the road.
At 0 a day, the sedan moved on 0 of 2 days.
Longest jam: 2 days so far, from Mon, when 1,200 crabs were waiting and 0 arrived.
Smallest daily pace that would have kept him moving: 1,500
