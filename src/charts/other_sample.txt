CRABS ON THE ROAD
>o< came today   >#< waited overnight   Each is up to 3 crabs.

+in -out  forest        | road                | sea
Sun 1           ^^^  >o<|                     |>o< ~~ ~    - ___/[][]\______
+9 -9     ^^^   ^   ^>o<|          :          |>o<~   ~~   = [=(O)=====(O)=>
clear     ^   ^      >o<|                     |>o<   ~   "Havana by lunch!"
Mon 2    >o<>o<>o<>o<>o<|         >o<>o<>o<>o<|>o<>o<        ___/[][]\>o<___
+44 -11  >o<>o<>o<>o<>o<|         >o<>o<>o<>o<|>o< ~         [=(O)=====(O)=>
33 left  >o<>o<>o<>o<>o<|            >o<>o<>o<|>o< ~~ ~  "Five minutes, tops."
Tue 3      ^      >o<>o<|         >o<>#<>#<>#<|>o<>o< ~~     ___/[][]\>#<>#<
+11 -11         ^^^  >o<|         >o<>#<>#<>#<|>o<   ~       [=(O)=====(O)=>
33 left   ^^^   ^   ^>o<|         >o<>o<>#<>#<|>o<       "The horn is no use."
Wed 4     ^   ^   >o<>o<|         >o<>#<>#<>#<|>o<>o<        >#</[][]\>#<>#<
+11 -11            ^^>o<|         >o<>#<>#<>#<|>o< ~~ ~      [=(O)=====(O)=>
33 left      ^^^   ^ >o<|         >o<>o<>#<>#<|>o<~   ~~ "A peso each to go."
Thu 5    ^   ^   ^   >o<|         >o<>#<>#<>#<|>o<>o<~       >#</[][]\>#<>#<
+9 -11     ^         >o<|         >o<>#<>#<>#<|>o<           [=(O)=====(O)=>
31 left         ^^^  >o<|            >o<>#<>#<|>o< ~     "Not the wipers!"
Fri 6     ^^^   ^ >o<>o<|         >o<>#<>#<>#<|>o<>o< ~      >#</[][]\>#<>#<
+11 -11   ^   ^      >o<|         >o<>o<>#<>#<|>o<~   ~~     [=(O)=====(O)=>
31 left            ^^>o<|            >o<>#<>#<|>o<   ~   "Engine's off."
Sat 7        ^^^  >o<>o<|         >o<>#<>#<>#<|>o<>o<        >#</[][]\>#<>#<
+11 -11  ^   ^   ^   >o<|         >o<>o<>#<>#<|>o< ~         [=(O)=====(O)=>
31 left    ^         >o<|            >o<>#<>#<|>o< ~~ ~  "They've wed by now."
Sun 8           ^^>o<>o<|         >o<>#<>#<>#<|>o<>o< ~~     >#</[][]\>#<>#<
+11 -11   ^^^   ^   ^>o<|         >o<>o<>#<>#<|>o<   ~       [=(O)=====(O)=>
31 left   ^   ^      >o<|            >o<>#<>#<|>o<       "Forward my mail."
Mon 9              ^^>o<|         >o<>#<>#<>#<|>o<>o<        >#</[][]\>#<>#<
+9 -11       ^^^   ^ >o<|          : >o<>#<>#<|>o< ~~ ~      [=(O)=====(O)=>
29 left  ^   ^   ^   >o<|            >o<>#<>#<|>o<~   ~~ "It's their car now."
Tue 10     ^         >o<|            >o<>#<>#<|>o<>o<~       >#</[][]\>#<>#<
+9 -11          ^^^  >o<|          : >o<>#<>#<|>o<           [=(O)=====(O)=>
27 left   ^^^   ^   ^>o<|            >o<>#<>#<|>o< ~     "I planted tomatoes."
Wed 11    ^   ^      >o<|            >o<>#<>#<|>o<>o< ~      >#</[][]\>#<>#<
+6 -11             ^^>o<|          : >o<>#<>#<|>o<~   ~~     [=(O)=====(O)=>
22 left      ^^^   ^   ^|               >#<>#<|>o<   ~   "We play dominoes."
Thu 12   ^   ^   ^>o<>o<|            >o<>#<>#<|>o<>o<        >#</[][]\>#<>#<
+11 -11    ^         >o<|          : >o<>o<>#<|>o< ~         [=(O)=====(O)=>
22 left         ^^^  >o<|               >o<>#<|>o< ~~ ~  "What was Havana?"
Fri 13    ^^^   ^   ^>o<|            >o<>#<>#<|>o<>o< ~~     >#</[][]\>#<>#<
+8 -11    ^   ^      >o<|          :    >o<>#<|>o<   ~       [=(O)=====(O)=>
19 left            ^^>o<|               >o<>#<|>o<       "I walk sideways."
Sat 14       ^^^   ^ >o<|               >o<>#<|>o<>o<        >#</[][]\>#<>#<
+7 -11   ^   ^   ^   >o<|          :    >o<>#<|>o< ~~ ~      [=(O)=====(O)=>
15 left    ^         >o<|               >o<>#<|>o<~   ~~ "We live here."

167 crabs arrived: 152 in the sea, 15 on the road.
At 11 a day, the sedan moved on 1 of 14 days.
Longest jam: 13 days so far, from Mon 2, when 44 crabs arrived.
Smallest daily pace that would have kept him moving: 44
