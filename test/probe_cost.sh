#!/bin/sh
# A few probes should cost little beside the run and the text that they print. This times runs with
# and without them, on networks that are large in different ways. Looking through a cell's
# connections on every tick would take a hundred times as long, or more.
set -eu
failed=0

# Takes a description, a line that's expected, and then the probes' options.
compare() {
  description=$1
  line=$2
  shift 2
  started=$(date +%s)
  "$PROGRAM" run cells net stimulus --chart off > plain
  limit=$((20 * ($(date +%s) - started + 1)))
  if ! timeout "$limit" "$PROGRAM" run cells net stimulus --chart off --steps "$@" > out; then
    echo "$description: not done in $limit s"
    failed=1
  elif ! grep -v -e '^probe ' -e '^  ' out | cmp -s - plain; then
    echo "$description: the probes changed the run"
    failed=1
  elif ! grep -qxF -- "$line" out; then
    echo "$description: expected the line '$line'"
    failed=1
  fi
}

printf 'program relay\nfire\nend\nprogram hold\nleak v 1\nadd v in\nend\n' > cells

printf 'layer eye 2048x2047 relay\nlayer hub 1x1 hold\neye[x,y] hub[0,0] 3 65535\n' > net
printf 'ticks 10000000\nbox eye 1x1 at 2047,2046 from 9000000 until 9000001\n' > stimulus
compare 'a hub of four million quiet cells, in a long run' \
  'probe hub[0,0] tick 9065538 quiet: v 0 a 0 b 0 c 0' --probe 'hub[0,0]' --probe 'eye[5,5]'

printf 'ticks 65536\nbox eye 2048x2047 until 1\n' > stimulus
compare 'a hub that they all reach at once' \
  '  in 32767 (clamped from 12576768)' --probe 'hub[0,0]'

echo 'layer eye 2048x2048 relay' > net
yes 'eye[x,y] eye[x,y] 32767 1' | head -n 16 >> net
printf 'ticks 2\nbox eye 2048x2048 until 1\n' > stimulus
compare 'every cell and every connection' \
  '  in 32767 (clamped from 524272)' --probe 'eye[2047,2047]' --probe 'eye[0,0]'

seq 200000 | awk '{ print "layer n" $1 " 1x1 relay"; if ($1 > 1) print "n" $1 "[0,0] n1[0,0] 1 1" }' > net
seq 200000 | awk '{ print "box n" $1 " 1x1 from " $1 " until " $1 + 1 }' > stimulus
echo 'ticks 200002' >> stimulus
compare 'many layers and shapes' \
  '  1 from n200000[0,0] on tick 200000' --probe 'n1[0,0]' --probe 'n200000[0,0]'

exit "$failed"
