#!/bin/sh
# A chart should cost about as much as the run and the text that it prints. This times each chart
# against --chart off, on networks that are large in different ways. A cost that multiplies two of
# their sizes is a hundred times the run's or more.
. "$(dirname "$0")/common.sh"

# Takes a description, and then the styles whose text is short for this network.
expect_cheap_charts() {
  description=$1
  shift
  time_plain_run
  for style in "$@"; do run_within "$limit" --chart "$style"; done
}

write_many_layers relay
printf 'ticks 2000000\nbox n7 1x1\n' > stimulus
expect_cheap_charts 'many quiet layers in a long run' raster

light_many_layers_at_once 5
expect_cheap_charts 'many busy layers' raster frames

printf 'layer wide 300000x1 relay\nlayer tall 1x300000 relay\n' > net
printf 'ticks 3\nbox wide 300000x1\nbox tall 1x300000\n' > stimulus
expect_cheap_charts 'a wide layer and a tall one' raster frames

echo 'layer eye 2048x2048 relay' > net
printf 'ticks 2000000\nbox eye 1x1\n' > stimulus
expect_cheap_charts 'a large quiet layer in a long run' raster

printf 'ticks 2\nbox eye 1024x1024\n' > stimulus
expect_cheap_charts 'a large busy layer' raster frames
