#!/bin/sh
# A disc's time on a tick should follow the cells that it covers. These discs are off a layer's
# corners, where the square around each has thousands or millions of the layer's rows in it. Going
# through those rows would turn a fraction of a second into minutes or hours.
. "$(dirname "$0")/common.sh"

# Takes a description, the layer's size, the spikes of a million ticks, and then the discs.
expect_cheap_discs() {
  description=$1
  echo "layer e $2 gate" > net
  spikes=$3
  shift 3
  { echo 'ticks 1000000'; printf 'disc e %s\n' "$@"; } > stimulus
  run_within 10 --chart off
  expect_line "e: $spikes spikes"
}

expect_cheap_discs 'two that miss, and one on three cells' 2048x2048 3,000,000 \
  '20000 at -17900,-17900' '20000 at -17070,-17070' '20000 at -50,-50'

expect_cheap_discs 'three cells at each corner' 2048x2048 12,000,000 \
  '20000 at -17070,-17070' '20000 at -882,-17070' '20000 at -17070,-882' '20000 at -882,-882'

expect_cheap_discs 'one that moves away from each corner' 2048x2048 0 \
  '20000 at -17100,-17100 move -1,-1 every 1000' '20000 at -852,-17100 move 1,-1 every 1000' \
  '20000 at -17100,-852 move -1,1 every 1000' '20000 at -852,-852 move 1,1 every 1000'

expect_cheap_discs 'the largest, moving on every tick beside the tallest layer' 1x4194304 0 \
  '4194304 at -4194303,-4000000 move 0,1' '4194304 at 0,4000000 move 0,-1'
