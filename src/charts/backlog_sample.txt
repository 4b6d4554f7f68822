CRABS ON THE ROAD
>o< came today   >#< waited overnight   Each is up to 3 crabs.

+in -out  forest        | road                | sea
Sun 1           ^^^  >o<|               >o<>#<|>o<>o< ~    ___/[][]\>#<___
+7 -12    ^^^   ^   ^>o<|          :    >o<>#<|>o<~   ~~   [=(O)=====(O)=>
15 left   ^   ^      >o<|               >o<>#<|>o<   ~   "Five minutes, tops."
Mon 2    >o<>o<>o<>o<>o<|   >o<>o<>o<>o<>o<>#<|>o<>o<      ___/[][]\>#<>#<
+43 -12  >o<>o<>o<>o<>o<|      >o<>o<>o<>o<>o<|>o< ~       [=(O)=====(O)=>
46 left  >o<>o<>o<>o<>o<|      >o<>o<>o<>o<>o<|>o< ~~ ~  "The horn is no use."
Tue 3      ^         >o<|      >o<>#<>#<>#<>#<|>o<>o< ~~   >#</[][]\>#<>#<
+9 -12          ^^^  >o<|      >o<>#<>#<>#<>#<|>o<   ~     [=(O)=====(O)=>
43 left   ^^^   ^   ^>o<|      >o<>#<>#<>#<>#<|>o<       "A peso each to go."
Wed 4     ^   ^   >o<>o<|      >o<>#<>#<>#<>#<|>o<>o<      >#</[][]\>#<>#<
+10 -12            ^^>o<|      >o<>#<>#<>#<>#<|>o< ~~ ~    [=(O)=====(O)=>
41 left      ^^^   ^ >o<|      >o<>o<>#<>#<>#<|>o<~   ~~ "Not the wipers!"
Thu 5    ^   ^   ^   >o<|      >o<>#<>#<>#<>#<|>o<>o<~     >#</[][]\>#<>#<
+9 -12     ^         >o<|         >o<>#<>#<>#<|>o<         [=(O)=====(O)=>
38 left         ^^^  >o<|         >o<>#<>#<>#<|>o< ~     "Engine's off."
Fri 6     ^^^   ^ >o<>o<|      >o<>o<>#<>#<>#<|>o<>o< ~    >#</[][]\>#<>#<
+10 -12   ^   ^      >o<|         >o<>#<>#<>#<|>o<~   ~~   [=(O)=====(O)=>
36 left            ^^>o<|         >o<>#<>#<>#<|>o<   ~   "They've wed by now."
Sat 7        ^^^   ^ >o<|         >o<>#<>#<>#<|>o<>o<      >#</[][]\>#<>#<
+9 -12   ^   ^   ^   >o<|         >o<>#<>#<>#<|>o< ~       [=(O)=====(O)=>
33 left    ^         >o<|            >o<>#<>#<|>o< ~~ ~  "Forward my mail."
Sun 8           ^^>o<>o<|         >o<>#<>#<>#<|>o<>o< ~~   >#</[][]\>#<>#<
+10 -12   ^^^   ^   ^>o<|         >o<>o<>#<>#<|>o<   ~     [=(O)=====(O)=>
31 left   ^   ^      >o<|            >o<>#<>#<|>o<       "It's their car now."
Mon 9              ^^>o<|         >o<>#<>#<>#<|>o<>o<      >#</[][]\>#<>#<
+8 -12       ^^^   ^ >o<|          : >o<>#<>#<|>o< ~~ ~    [=(O)=====(O)=>
27 left  ^   ^   ^   >o<|            >o<>#<>#<|>o<~   ~~ "I planted tomatoes."
Tue 10     ^         >o<|            >o<>#<>#<|>o<>o<~     >#</[][]\>#<>#<
+8 -12          ^^^  >o<|          : >o<>#<>#<|>o<         [=(O)=====(O)=>
23 left   ^^^   ^   ^>o<|               >o<>#<|>o< ~     "We play dominoes."
Wed 11    ^   ^   >o<>o<|            >o<>#<>#<|>o<>o< ~    >#</[][]\>#<>#<
+11 -12            ^^>o<|          : >o<>o<>#<|>o<~   ~~   [=(O)=====(O)=>
22 left      ^^^   ^ >o<|               >o<>#<|>o<   ~   "What was Havana?"
Thu 12   ^   ^   ^   >o<|            >o<>#<>#<|>o<>o<      >#</[][]\>#<>#<
+7 -12     ^         >o<|          :    >o<>#<|>o< ~       [=(O)=====(O)=>
17 left         ^^^  >o<|               >o<>#<|>o< ~~ ~  "I walk sideways."
Fri 13    ^^^   ^   ^>o<|               >o<>#<|>o<>o< ~~   >#</[][]\>#<>#<
+8 -12    ^   ^      >o<|          :    >o<>#<|>o<   ~     [=(O)=====(O)=>
13 left            ^^>o<|                  >o<|>o<       "We live here."
Sat 14       ^^^  >o<>o<|               >o<>#<|>o<>o<      >o</[][]\>#<>o<
+10 -12  ^   ^   ^   >o<|          :    >o<>o<|>o< ~~ ~    [=(O)=====(O)=>
11 left    ^         >o<|                  >o<|>o<~   ~~ "I molt on Tuesday."

20 crabs were waiting and 159 arrived: 168 in the sea, 11 on the road.
At 12 a day, the sedan moved on 0 of 14 days.
Longest jam: 14 days so far, from Sun 1, when 20 crabs were waiting and 7 arrived.
Smallest daily pace that would have kept him moving: 43
