[1mCRABS ON THE ROAD[0m
[30;43m>o<[0m came today   [30;41m>#<[0m waited overnight   Each is 1 crab.

+in -out [30;42m forest        [0m[30;47m| road                |[0m[37;44m sea     [0m
[1mMon[0m      [30;42m      [0m[1;33;42m>o<>o<>o<[0m[30;47m|               [0m[30;43m>o<>o<[0m[30;47m|[0m[1;37;44m>o<[0m[36;44m ~~ ~ [0m   [35m___[0m[30;45m/[0m[30;46m[][][0m[30;45m\[0m[1;33m>o<[0m[35m___[0m
+8 -3    [30;42m ^^^  [0m[1;33;42m>o<>o<>o<[0m[30;47m|          :    [0m[30;43m>o<>o<[0m[30;47m|[0m[1;37;44m>o<[0m[36;44m~   ~~[0m   [30;45m[=[0m[37;40m(O)[0m[30;45m=====[0m[37;40m(O)[0m[30;45m=>[0m
5 left   [30;42m ^   ^   [0m[1;33;42m>o<>o<[0m[30;47m|                  [0m[30;43m>o<[0m[30;47m|[0m[1;37;44m>o<[0m[36;44m   ~  [0m "Five minutes, tops."
[1mTue[0m      [30;42m          ^^[0m[1;33;42m>o<[0m[30;47m|               [0m[30;43m>o<[0m[30;41m>#<[0m[30;47m|[0m[1;37;44m>o<[0m[36;44m      [0m   [35m___[0m[30;45m/[0m[30;46m[][][0m[30;45m\[0m[1;31m>#<>#<[0m
+2 -3    [30;42m    ^^^   ^ [0m[1;33;42m>o<[0m[30;47m|          :       [0m[30;41m>#<[0m[30;47m|[0m[1;37;44m>o<[0m[36;44m ~    [0m   [30;45m[=[0m[37;40m(O)[0m[30;45m=====[0m[37;40m(O)[0m[30;45m=>[0m
4 left   [30;42m^   ^   ^      [0m[30;47m|                  [0m[30;43m>o<[0m[30;47m|[0m[1;37;44m>o<[0m[36;44m ~~ ~ [0m "The horn is no use."
[1mWed[0m      [30;42m  ^          ^^[0m[30;47m|                  [0m[30;41m>#<[0m[30;47m|[0m[1;37;44m>o<[0m[36;44m~   ~~[0m   [35m___[0m[30;45m/[0m[30;46m[][][0m[30;45m\[0m[1;31m>#<[0m[35m___[0m
+0 -3    [30;42m       ^^^   ^ [0m[30;47m|          :          |[0m[1;37;44m>o<[0m[36;44m   ~  [0m   [30;45m[=[0m[37;40m(O)[0m[30;45m=====[0m[37;40m(O)[0m[30;45m=>[0m
1 left   [30;42m ^^^   ^   ^   [0m[30;47m|                     |[0m[1;37;44m>o<[0m[36;44m      [0m "A peso each to go."
[1mThu[0m      [30;42m ^   ^      [0m[1;33;42m>o<[0m[30;47m|                     |[0m[1;37;44m>o<[0m[36;44m ~    [0m   - [35m___[0m[30;45m/[0m[30;46m[][][0m[30;45m\[0m[35m______[0m
+1 -2    [30;42m          ^^^  [0m[30;47m|          :          |[0m[1;37;44m>o<[0m[36;44m ~~ ~ [0m   = [30;45m[=[0m[37;40m(O)[0m[30;45m=====[0m[37;40m(O)[0m[30;45m=>[0m
clear    [30;42m    ^^^   ^   ^[0m[30;47m|                     |[0m[36;44m   ~   ~~[0m "She starts!"

11 crabs arrived: 11 in the sea, 0 on the road.
At 3 a day, the sedan moved on 1 of 4 days.
Longest jam: 3 days, from Mon, when 8 crabs arrived.
Smallest daily pace that would have kept him moving: 8
