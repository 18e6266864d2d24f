#!/bin/sh
# A chart should cost about as much as the run and the text that it prints. This times each chart
# against --chart off, on networks that are large in different ways. A cost that multiplies two of
# their sizes is a hundred times the run's or more.
set -eu
failed=0

# Takes a description, and then the styles whose text is short for this network.
compare() {
  description=$1
  shift
  started=$(date +%s)
  "$PROGRAM" run cells net stimulus --chart off > out
  limit=$((20 * ($(date +%s) - started + 1)))
  for style in "$@"; do
    if ! timeout "$limit" "$PROGRAM" run cells net stimulus --chart "$style" > out; then
      echo "$description: no $style chart in $limit s"
      failed=1
    fi
  done
}

printf 'program relay\nfire\nend\n' > cells

seq 200000 | awk '{ print "layer n" $1 " 1x1 relay" }' > net
printf 'ticks 2000000\nbox n7 1x1\n' > stimulus
compare 'many quiet layers in a long run' raster

seq 200000 | awk '{ print "box n" $1 " 1x1" }' > stimulus
echo 'ticks 5' >> stimulus
compare 'many busy layers' raster frames

printf 'layer wide 300000x1 relay\nlayer tall 1x300000 relay\n' > net
printf 'ticks 3\nbox wide 300000x1\nbox tall 1x300000\n' > stimulus
compare 'a wide layer and a tall one' raster frames

echo 'layer eye 2048x2048 relay' > net
printf 'ticks 2000000\nbox eye 1x1\n' > stimulus
compare 'a large quiet layer in a long run' raster

printf 'ticks 2\nbox eye 1024x1024\n' > stimulus
compare 'a large busy layer' raster frames

exit "$failed"
