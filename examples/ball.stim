# A ball rolls to the right.
ticks 5
disc eye 7 at 0,1 move 2,0
