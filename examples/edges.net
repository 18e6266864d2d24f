# Center and surround: an edge cell fires if its own spot is lit and a neighbor is dark.
layer eye  14x9 gate
layer edge 14x9 gate

# from       to         weight  delay
eye[x,y]     edge[x,y]   400    1
eye[x-1,y]   edge[x,y]  -100    1
eye[x+1,y]   edge[x,y]  -100    1
eye[x,y-1]   edge[x,y]  -100    1
eye[x,y+1]   edge[x,y]  -100    1
