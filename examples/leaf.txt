..++++..
.++++++.
+++##+++
+++##+++
.++++++.
..++++..
...+....
