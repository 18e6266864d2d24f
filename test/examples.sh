#!/bin/sh
# Runs the built program on the examples, and checks that they detect what they say.
. "$(dirname "$0")/common.sh"
examples=$(dirname "$0")/../examples

"$PROGRAM" run "$examples/cells.asm" "$examples/edges.net" "$examples/ball.stim" --chart frames > out
expect_line '      ..............  #.....#.......  ..#.....#.....  ....#.....#...  ......#.....#.'
expect_line 'edge: 64 spikes'  # Four outlines of 16 cells.

"$PROGRAM" run "$examples/cells.asm" "$examples/motion.net" "$examples/sweep.stim" --budget 30 > out
expect_line 'rightward[0,0]  .......|...|...|........................................'
expect_line 'leftward[0,0]   ...............................|...|...|................'
expect_line 'tick 49 overloaded: 32 instructions, budget 30'
expect_line 'tick 50 overloaded: 40 instructions, budget 30'
expect_line '2 ticks overloaded: the busiest ran 40 instructions, budget 30'

"$PROGRAM" run "$examples/cells.asm" "$examples/motion.net" "$examples/slow.stim" --chart off \
  --probe 'right[3,0]' --steps > out
expect_line 'right: 0 spikes'
expect_line '  50 from onset[2,0] on tick 7'
expect_line '  50 from onset[3,0] on tick 10'

"$PROGRAM" list "$examples/cells.asm" > out
expect_line '    3  58 00 00 04  add v in'

# In README.md, a block that starts with a command has all of that command's output.
awk '
  /^```/ { file = "" }
  file != "" { print > file }
  sub(/^\$ \.\.\/tmp\/neuron /, "") { print > (++count ".arguments"); file = count ".shown" }
' "$examples/../README.md"
for arguments in *.arguments; do
  description="README.md's $(cat "$arguments")"
  command="\"\$PROGRAM\" $(cat "$arguments")"
  (cd "$examples" && eval "$command") > out
  diff "${arguments%.arguments}.shown" out || fail 'it prints something else'
done
