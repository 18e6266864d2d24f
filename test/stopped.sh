#!/bin/sh
# Stops the built program partway through a run, and checks that a file or a pipe already has every
# finished page's overloads.
. "$(dirname "$0")/common.sh"

# Takes a description.
expect_delivered() {
  description=$1
  cmp -s expected out || fail "$(diff expected out)"
}

# Ctrl-C, in a long quiet spell.
echo 'layer eye 3x1 relay' > net
printf 'ticks 4000000000\nbox eye 3x1 until 2\n' > stimulus
printf 'tick %d overloaded: 3 instructions, budget 2\n' 0 1 > expected
timeout -s INT -k 5 2 "$PROGRAM" run cells net stimulus --budget 2 --chart off > out || true
expect_delivered 'after Ctrl-C'

# If those lines can't be delivered, the run ends there, with the usual code for a full disk.
code=0
timeout 20 "$PROGRAM" run cells net stimulus --budget 2 --chart off > /dev/full 2> out || code=$?
echo "exit $code" >> out
printf 'neuron: "standard output": the disk is full\nexit 2\n' > expected
expect_delivered 'on a full disk'

# Takes a chart, the ticks in two of its pages, where the output goes, and any more options. The
# second page has an overloaded tick. The tick after that page has 10^11 spikes, so it's still running
# at the kill.
kill_after_two_pages() {
  options="--budget 2 --chart $1 --show eye ${4:-}"
  shapes="box eye 2x1
box eye 3x1 from $(($2 / 2)) until $(($2 / 2 + 1))"
  printf 'ticks %d\n%s\n' "$2" "$shapes" > stimulus
  "$PROGRAM" run cells net stimulus $options | sed '/^eye: /,$d' > expected
  grep -q "^tick $(($2 / 2)) overloaded" expected

  printf 'ticks %d\n%s\n' "$(($2 + 1))" "$shapes" > stimulus
  yes "box field 1000x1000 from $2" | head -n 100000 >> stimulus
  : > out
  if [ "$3" = pipe ]; then cat pipe > out & fi
  "$PROGRAM" run cells net stimulus $options > "$3" &
  running=$!
  for _ in $(seq 150); do
    if cmp -s expected out; then break; fi
    sleep 0.1
  done

  kill -KILL "$running"
  wait
  expect_delivered "--chart $1, killed while writing to $3"
}

echo 'layer field 1000x1000 relay' >> net
mkfifo pipe
for destination in out pipe; do
  kill_after_two_pages off 2 "$destination"
  kill_after_two_pages frames 34 "$destination"
  kill_after_two_pages raster 120 "$destination"
done

kill_after_two_pages raster 120 pipe '--probe eye[2,0] --steps'
