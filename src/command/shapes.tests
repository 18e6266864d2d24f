// Boxes and discs.
import server/scenarios
import ./harness { Files, printed, refused }

with scenarios

test "a dot crosses the whole of a wide eye" {
  expected = """
    tick        0         10        20        30        40        50

    tick        60        70        80        90        100       110

    tick        120       130       140       150       160       170

    tick        180       190       200       210       220       230

    tick        240       250       260       270       280       290

    tick        300
    out[0,0]    |....

    eye: 300 spikes
    out: 1 spike
    305 ticks, 301 cell runs, 301 instructions
    0 ticks overloaded: the busiest ran 1 instruction, budget 10,000

    """
  network = "layer eye 300x1 relay\nlayer out 1x1 relay\neye[299,0] out[0,0] 100 1"
  stimulus = "ticks 305\nbox eye 1x1 move 1,0"
  expect Files { network, stimulus }.run("--show out") == printed(expected)
}

test "discs move in at all four corners" {
  stimulus = """
    ticks 5
    disc eye 20 at -18,-18 move 1,0
    disc eye 21 at 5,-18 move 0,1
    disc eye 12 at -11,5 move 1,-1 every 2
    disc eye 9 at 7,5 move -1,0
    """
  expected = """
    tick  0         1         2         3         4
    eye   ........  ........  .......#  ......##  #.....##
          ........  ........  ........  .......#  ......##
          ........  ........  ........  ........  .......#
          ........  ........  ........  ........  ........
          ........  ........  ........  ........  #.......
          ........  ........  .......#  ......##  ##...###

    eye: 19 spikes
    5 ticks, 19 cell runs, 38 instructions
    0 ticks overloaded: the busiest ran 24 instructions, budget 10,000

    """
  files = Files { network: "layer eye 8x6 gate", stimulus }
  expect files.run("--chart frames") == printed(expected)
}

test "a shape from the last tick that can be written does nothing" {
  stimulus = """
    ticks 3
    box eye 1x1 from 4294967295
    disc eye 1 from 4294967295 move 1,0
    box eye 1x1 at 1,0 from 1
    """
  expected = """
    tick        0
    eye[1,0]    .||

    eye: 2 spikes
    3 ticks, 2 cell runs, 4 instructions
    0 ticks overloaded: the busiest ran 2 instructions, budget 10,000

    """
  expect Files { network: "layer eye 2x1 gate", stimulus }.run() == printed(expected)
}

test "an until that's written has to be later than from, even on that tick" {
  stimulus = "ticks 3\nbox eye 1x1\nbox eye 1x1 from 4294967295 until 4294967295\n"
  expect Files { stimulus }.run() == refused("scene:3: 'until' has to be later than 'from'")
}
