# What the scripts share. Each starts in an empty folder, and writes the files net and stimulus there.
set -eu
cp "$(dirname "$0")/cells.asm" cells

# A script sets this to say which of its cases a failure is in.
description=$(basename "$0")

fail() {
  echo "$description: $1"
  exit 1
}

# Takes a limit in seconds, and then any options. The output goes to the file out.
run_within() {
  seconds=$1
  shift
  timeout "$seconds" "$PROGRAM" run cells net stimulus "$@" > out ||
    fail "'$*' failed, or wasn't done in $seconds s"
}

expect_line() {
  grep -qxF -- "$1" out || fail "expected the line '$1' in output that ends:
$(tail -n 40 out)"
}

# Runs with no chart and no probes, into the file plain. It sets $limit to the seconds that the same
# run may take with them.
time_plain_run() {
  started=$(date +%s)
  "$PROGRAM" run cells net stimulus --chart off > plain
  limit=$((20 * ($(date +%s) - started + 1)))
}

# Takes a program. The layers n1 to n200000 run it, with one cell each.
write_many_layers() {
  seq 200000 | awk -v program="$1" '{ print "layer n" $1 " 1x1 " program }' > net
}

# Takes a number of ticks. Each of those layers gets a spike on all of them.
light_many_layers_at_once() {
  seq 200000 | awk '{ print "box n" $1 " 1x1" }' > stimulus
  echo "ticks $1" >> stimulus
}

# Those layers, with a row from each of the others to n1, and a shape that lights each in its turn.
write_many_layers_rows_and_shapes() {
  write_many_layers "$1"
  seq 2 200000 | awk '{ print "n" $1 "[0,0] n1[0,0] 1 1" }' >> net
  seq 200000 | awk '{ print "box n" $1 " 1x1 from " $1 " until " $1 + 1 }' > stimulus
  echo 'ticks 200002' >> stimulus
}
