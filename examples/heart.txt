......++++++........++++++......
....++++++++++....++++++++++....
...++++++++++++++++++++++++++...
..++++++++++++++++++++++++++++..
.++++++++++++++++++++++++++++++.
.++++++++++++++++++++++++++++++.
.++++++++++++++++++++++++++++++.
++++++++++++++++++++++++++++++++
++++++++++++###++###++++++++++++
++++++++++############++++++++++
++++++++++############++++++++++
++++++++++############++++++++++
.+++++++++############+++++++++.
.+++++++++############+++++++++.
..++++++++############++++++++..
..+++++++++##########+++++++++..
...+++++++++########+++++++++...
....+++++++++######+++++++++....
.....+++++++++####+++++++++.....
......+++++++++##+++++++++......
.......++++++++++++++++++.......
........++++++++++++++++........
.........++++++++++++++.........
..........++++++++++++..........
...........++++++++++...........
............++++++++............
.............++++++.............
..............++++..............
...............++...............
