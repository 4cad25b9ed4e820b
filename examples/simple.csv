station,offset,height
0,-20,97
0,0,98
0,20,98.5
40,-20,99
40,0,101
40,20,104
80,-10,95
80,0,97
80,20,99
