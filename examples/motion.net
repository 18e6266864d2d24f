# Reichardt detectors, tuned to one cell every two ticks.
layer eye       8x1 gate
layer onset     8x1 gate
layer right     8x1 gate
layer left      8x1 gate
layer rightward 1x1 integrator
layer leftward  1x1 integrator

# from         to              weight  delay

# An onset cell fires when its spot lights up. After that, the delayed inhibition cancels the light.
eye[x,y]       onset[x,y]       100    1
eye[x,y]       onset[x,y]      -100    2

# A detector needs its own onset, and a neighbor's from two ticks before, to arrive together.
onset[x,y]     right[x,y]        50    1
onset[x-1,y]   right[x,y]        50    3
onset[x,y]     left[x,y]         50    1
onset[x+1,y]   left[x,y]         50    3

# One cell for each direction weighs the evidence from the whole eye.
right[x,y]     rightward[0,0]    60    1
left[x,y]      rightward[0,0]   -60    1
left[x,y]      leftward[0,0]     60    1
right[x,y]     leftward[0,0]    -60    1
