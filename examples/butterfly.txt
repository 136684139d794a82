.......++++++...............#......#...............++++++.......
....+++++++++++++...........##....##...........+++++++++++++....
...++++++++++++++++..........#....#..........++++++++++++++++...
..+++++++++++++++++++........##..##........+++++++++++++++++++..
.+++++++++++++++++++++........#..#........+++++++++++++++++++++.
.+++++++++##+++++++++++.......#..#.......+++++++++++##+++++++++.
++++++++######+++++++++++.....####.....+++++++++++######++++++++
+++++++########+++++++++++...######...+++++++++++########+++++++
+++++++########+++++++++++...######...+++++++++++########+++++++
++++++##########+++++++++++..######..+++++++++++##########++++++
++++++##########++++++++++++.######.++++++++++++##########++++++
+++++++########+++++++++++++..####..+++++++++++++########+++++++
+++++++########++++++++++++++.####.++++++++++++++########+++++++
.+++++++######+++++++++++++++.####.+++++++++++++++######+++++++.
.+++++++++##++++++++++++++++++####++++++++++++++++++##+++++++++.
..++++++++++++++++++++++++++++####++++++++++++++++++++++++++++..
..++++++++++++++++++++++++++++####++++++++++++++++++++++++++++..
...++++++++++++++++++++++++++######++++++++++++++++++++++++++...
....+++++++++++++++++++++++++######+++++++++++++++++++++++++....
....+++++++++++++++++++++++++######+++++++++++++++++++++++++....
.....++++++++++++++++++++++++######++++++++++++++++++++++++.....
.......++++++++++++++++++++++######++++++++++++++++++++++.......
........+++++++++++++++++++++######+++++++++++++++++++++........
.........+++++++++++++++++++.######.+++++++++++++++++++.........
...........++++++++++++++++++######++++++++++++++++++...........
.............++++++++++++++++######++++++++++++++++.............
.............++++++++++++++++######++++++++++++++++.............
............+++++++++++++++++######+++++++++++++++++............
............+++++++++++++++++######+++++++++++++++++............
...........++++++++++++++++++######++++++++++++++++++...........
..........+++++++++++++++++++######+++++++++++++++++++..........
..........+++++++++++++++++++######+++++++++++++++++++..........
.........+++++++###++++++++++######++++++++++###+++++++.........
.........++++++#####++++++++++####++++++++++#####++++++.........
.........+++++#######++++++++.####.++++++++#######+++++.........
........++++++#######++++++++.####.++++++++#######++++++........
........++++++#######+++++++..####..+++++++#######++++++........
........+++++++#####+++++++...####...+++++++#####+++++++........
.........+++++++###++++++++....##....++++++++###+++++++.........
.........+++++++++++++++++.....##.....+++++++++++++++++.........
.........++++++++++++++++..............++++++++++++++++.........
..........+++++++++++++..................+++++++++++++..........
...........+++++++++++....................+++++++++++...........
............++++++++........................++++++++............
