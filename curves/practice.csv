station,versine,limit
0,0,
1,2,50
2,15,50
3,14,50
4,36,50
5,33,50
6,58,50
7,66,50
8,49,50
9,63,bridge
10,58,bridge
11,71,50
12,52,50
13,64,in 6 out 30
14,42,in 6 out 30
15,47,in 6 out 30
16,24,50
17,25,50
18,6,50
19,3,50
20,0,
