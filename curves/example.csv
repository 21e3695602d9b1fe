station,versine,limit
A,0,
B,4,10
C,16,10
D,4,10
E,8,bridge
F,0,
