# Three frames at 24 a second. Droplet 3 dies, and its number is reused at 0.06 s.
attributes radius:float bounces:int

# number birth  position  velocity  radius bounces
frame 0
1 0      0 0 0             1 3 0          0.004 0
3 -0.4   0.5 0.1 0.2       1.2 -1 0.5     0.002 1

frame 0.041666667
3 -0.4   0.55 0.0498 0.221 1.2 -1.408 0.5 0.001 1
2 0.02   -0.022 0.041 0    -1 1.788 0     0.003 0
1 0      0.0417 0.1165 0   1 2.592 0      0.004 0

frame 0.083333333
1 0      0.0833 0.216 0    1 2.183 0      0.004 0
3 0.06   0 0.0557 0.0233   0 2.271 1      0.005 0
2 0.02   -0.063 0.107 0    -1 1.379 0     0.003 0
