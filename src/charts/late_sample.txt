CRABS ON THE ROAD
>o< came today   >#< waited overnight   >!< late   Each is up to 3 crabs.

+in -out   forest        | road                | sea
Sun 1            ^^^  >o<|                     |>o< ~~ ~    - ___/[][]\______
+7 -7      ^^^   ^   ^>o<|          :          |>o<~   ~~   = [=(O)=====(O)=>
clear      ^   ^      >o<|                     |>o<   ~   "Havana by lunch!"
Mon 2     >o<>o<>o<>o<>o<|         >o<>o<>o<>o<|>o<>o<        ___/[][]\>o<___
+43 -12   >o<>o<>o<>o<>o<|         >o<>o<>o<>o<|>o< ~         [=(O)=====(O)=>
31 left   >o<>o<>o<>o<>o<|            >o<>o<>o<|>o< ~~ ~  "Five minutes, tops."
Tue 3       ^         >o<|         >o<>#<>#<>#<|>o<>o< ~~     ___/[][]\>#<>#<
+9 -12           ^^^  >o<|          : >o<>#<>#<|>o<   ~       [=(O)=====(O)=>
28 left    ^^^   ^   ^>o<|            >o<>#<>#<|>o<       "The horn is no use."
Wed 4      ^   ^   >o<>o<|         >o<>o<>#<>!<|>o<>o<        >#</[][]\>#<>#<
+10 -12             ^^>o<|          : >o<>#<>!<|>o< ~~ ~      [=(O)=====(O)=>
7/26 late     ^^^   ^ >o<|            >o<>#<>!<|>o<~   ~~ "A peso each to go."
Thu 5     ^   ^   ^   >o<|            >o<>#<>!<|>o<>o<~       >#</[][]\>#<>#<
+9 -12      ^         >o<|          : >o<>#<>!<|>o<           [=(O)=====(O)=>
4/23 late        ^^^  >o<|               >o<>#<|>o< ~     "Not the wipers!"
Fri 6      ^^^   ^ >o<>o<|            >o<>#<>!<|>o<>o< ~      >#</[][]\>#<>#<
+10 -12    ^   ^      >o<|          : >o<>o<>#<|>o<~   ~~     [=(O)=====(O)=>
2/21 late           ^^>o<|               >o<>#<|>o<   ~   "Engine's off."
Sat 7         ^^^   ^ >o<|               >o<>#<|>o<>o<        >#</[][]\>#<>#<
+9 -12    ^   ^   ^   >o<|          :    >o<>#<|>o< ~         [=(O)=====(O)=>
18 left     ^         >o<|               >o<>#<|>o< ~~ ~  "They've wed by now."
Sun 8            ^^>o<>o<|               >o<>#<|>o<>o< ~~     >#</[][]\>#<>#<
+10 -12    ^^^   ^   ^>o<|          :    >o<>#<|>o<   ~       [=(O)=====(O)=>
16 left    ^   ^      >o<|               >o<>o<|>o<       "Forward my mail."
Mon 9               ^^>o<|               >o<>#<|>o<>o<        >#</[][]\>#<>#<
+8 -12        ^^^   ^ >o<|          :    >o<>#<|>o< ~~ ~      [=(O)=====(O)=>
12 left   ^   ^   ^   >o<|                  >o<|>o<~   ~~ "It's their car now."
Tue 10      ^         >o<|                  >o<|>o<>o<~       >o</[][]\>o<>o<
+8 -12           ^^^  >o<|          :       >o<|>o<           [=(O)=====(O)=>
8 left     ^^^   ^   ^>o<|                  >o<|>o< ~     "I planted tomatoes."
Wed 11     ^   ^   >o<>o<|                  >o<|>o<>o< ~      >o</[][]\>o<>o<
+11 -12             ^^>o<|          :       >o<|>o<~   ~~     [=(O)=====(O)=>
7 left        ^^^   ^ >o<|                  >o<|>o<   ~   "We play dominoes."
Thu 12    ^   ^   ^   >o<|                  >o<|>o<>o<        ___/[][]\>o<>o<
+7 -12      ^         >o<|          :          |>o< ~         [=(O)=====(O)=>
2 left           ^^^  >o<|                     |>o< ~~ ~  "What was Havana?"
Fri 13     ^^^   ^   ^>o<|                     |>o<>o< ~~     - ___/[][]\______
+8 -10     ^   ^      >o<|          :          |>o<   ~       = [=(O)=====(O)=>
clear               ^^>o<|                     |>o<       "She starts!"
Sat 14        ^^^  >o<>o<|                     |>o<>o<    - ___/[][]\______
+10 -10   ^   ^   ^   >o<|          :          |>o< ~~ ~  = [=(O)=====(O)=>
clear       ^         >o<|                     |>o<~   ~~ "Listen to her purr."

159 crabs arrived: 159 in the sea, 0 on the road.
At 12 a day, the sedan moved on 3 of 14 days.
Longest jam: 11 days, from Mon 2, when 43 crabs arrived.
Within 2 days: 146 crossed on time (91%) and 13 crossed late.
Longest wait: 3 days, for crabs from Mon 2.
Smallest daily pace with no crab late: 15
Smallest daily pace that would have kept him moving: 43
