station,offset,height
0,-40,98.2
0,-12,98.8
0,0,99.1
0,40,99.6
40,-40,93.5
40,-10,98.4
40,0,100.9
40,15,104.6
40,45,108
80,-40,96
80,-8,102.5
80,0,105.2
80,18,114.8
80,45,118.3
120,-18,88.5
120,-6,97.5
120,0,101
120,20,107.2
120,45,109
