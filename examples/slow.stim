# A bar crosses to the right, too slowly for the detectors in motion.net.
ticks 30
box eye 2x1 at -1,0 move 1,0 every 3
