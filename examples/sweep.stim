# A bar crosses to the right, and comes back. Then the whole eye flashes, which isn't motion.
ticks 56
box eye 2x1 at -1,0 move 1,0 every 2
box eye 2x1 at 7,0 move -1,0 every 2 from 24
box eye 8x1 from 48 until 51
