#!/bin/sh
# A few probes should cost little beside the run and the text that they print. This times runs with
# and without them, on networks that are large in different ways. Looking through a cell's
# connections on every tick would take a hundred times as long, or more.
. "$(dirname "$0")/common.sh"

# Takes a description, a line that's expected, and then the probes' options.
expect_cheap_probes() {
  description=$1
  line=$2
  shift 2
  time_plain_run
  run_within "$limit" --chart off --steps "$@"
  grep -v -e '^probe ' -e '^  ' out | cmp -s - plain || fail 'the probes changed the run'
  expect_line "$line"
}

printf 'layer eye 2048x2047 relay\nlayer hub 1x1 hold\neye[x,y] hub[0,0] 3 65535\n' > net
printf 'ticks 10000000\nbox eye 1x1 at 2047,2046 from 9000000 until 9000001\n' > stimulus
expect_cheap_probes 'a hub of four million quiet cells, in a long run' \
  'probe hub[0,0] tick 9065538 quiet: v 0 a 0 b 0 c 0' --probe 'hub[0,0]' --probe 'eye[5,5]'

printf 'ticks 65536\nbox eye 2048x2047 until 1\n' > stimulus
expect_cheap_probes 'a hub that they all reach at once' \
  '  in 32767 (clamped from 12576768)' --probe 'hub[0,0]'

echo 'layer eye 2048x2048 relay' > net
yes 'eye[x,y] eye[x,y] 32767 1' | head -n 16 >> net
printf 'ticks 2\nbox eye 2048x2048 until 1\n' > stimulus
expect_cheap_probes 'every cell and every connection' \
  '  in 32767 (clamped from 524272)' --probe 'eye[2047,2047]' --probe 'eye[0,0]'

write_many_layers_rows_and_shapes relay
expect_cheap_probes 'many layers and shapes' \
  '  1 from n200000[0,0] on tick 200000' --probe 'n1[0,0]' --probe 'n200000[0,0]'
