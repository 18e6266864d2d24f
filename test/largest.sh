#!/bin/sh
# Runs the built program at the processor's limits. Work for quiet cells, or a search through all
# the layers or shapes, would turn these seconds into hours.
. "$(dirname "$0")/common.sh"

run() { run_within 120 --chart "${1:-off}"; }

# These are like relay and picky, with a decay to catch up on each time that they run.
printf 'program fading_relay\ndecay v 1\nadd v in\nfire\nend\n' >> cells
printf 'program fading_picky\nleak v 1\nbelow in b done\nfire\ndone:\nend\n' >> cells

# Every cell and every connection that the processor has.
echo 'layer eye 2048x2048 fading_relay' > net
for delay in 1 1 1 1 1 1 1 1 1 1 1 1 1 1 1 65535; do echo "eye[x,y] eye[x,y] 32767 $delay"; done >> net
printf 'ticks 2\nbox eye 2048x2048 until 1\n' > stimulus
run
expect_line 'tick 1 overloaded: 12,582,912 instructions, budget 10,000'
expect_line 'eye: 8,388,608 spikes'

# One spike goes round a loop for ten million ticks, among four million quiet cells.
printf 'layer eye 2048x2048 fading_relay\neye[0,0] eye[0,0] 32767 1000\n' > net
printf 'ticks 10000000\nbox eye 1x1 until 1\n' > stimulus
run
expect_line '10,000,000 ticks, 10,000 cell runs, 30,000 instructions'

# Takes a size, the last cell's place and a move. A dot crosses the longest eye that leaves room for
# one more cell, which hears only from that last one.
cross() {
  printf 'layer eye %s fading_relay\nlayer out 1x1 fading_relay\neye[%s] out[0,0] 1 1\n' "$1" "$2" > net
  printf 'ticks 4194304\nbox eye 1x1 move %s\n' "$3" > stimulus
  run
  expect_line 'eye: 4,194,303 spikes'
  expect_line 'out: 1 spike'
}

cross 4194303x1 4194302,0 1,0
cross 1x4194303 0,4194302 0,1

# Long files, with a layer, a row and a shape for each of 200,000 cells.
write_many_layers_rows_and_shapes fading_relay
run
expect_line 'n1: 200,000 spikes'
expect_line 'n200000: 1 spike'

# All of those layers fire at once, and each has its own pictures.
light_many_layers_at_once 10
run frames
expect_line 'n200000  #   #   #   #   #   #   #   #   #   #'

# 200,000 dots cross the eye in turn. With no `until`, each goes on moving after it has left.
echo 'layer eye 32x32 fading_relay' > net
seq 200000 | awk '{ print "box eye 1x1 at 0," $1 % 32 " move 1,0 from " $1 * 10 }' > stimulus
echo 'ticks 2000032' >> stimulus
run
expect_line 'eye: 6,400,000 spikes'

# A million cells get their own thresholds on one tick. Then one is set on each of a million ticks,
# from the last to the first.
echo 'layer eye 1024x1024 fading_picky' > net
awk 'BEGIN {
  print "ticks 1000002\nbox eye 1024x1024 until 1\nbox eye 1x1 from 1"
  for (y = 0; y < 1024; y++) for (x = 0; x < 1024; x++) print "set eye[" x "," y "] b " 100 + x % 2
  for (tick = 1000001; tick > 1; tick--) print "set eye[0,0] b " 100 + tick % 2 " on " tick
}' > stimulus
run
expect_line 'eye: 1,024,289 spikes'  # Half of the cells, tick 1, and half of the later ticks.
