// Listing programs, and writing them in bytes.
import server/scenarios
import ./harness { Files, list_programs, printed, refused }

with scenarios

test "list shows each instruction's bytes" {
  expected = """
    program p
        0  a4 01 00 32  below in 50 -> 2
        1  10 00 00 00  fire

    """
  expect list_programs("program p\nbelow in 50 done\nfire\ndone:\nend") == printed(expected)
}

test "a listing of all thirteen instructions" {
  programs = """
    program all
      decay v 32
      leak a 3
      set b -2
      add v in
      sub v b
      scale c 128
      min v 300
      max in a
      below v 100 out
      atleast a c rest
      fire
      jump out
    rest:
      halt
    out:
    end
    """
  expected = """
    program all
        0  20 00 00 20  decay v 32
        1  31 00 00 03  leak a 3
        2  42 00 ff fe  set b -2
        3  58 00 00 04  add v in
        4  68 00 00 02  sub v b
        5  73 00 00 80  scale c 128
        6  80 00 01 2c  min v 300
        7  9c 00 00 01  max in a
        8  a0 04 00 64  below v 100 -> 13
        9  b9 02 00 03  atleast a c -> 12
       10  10 00 00 00  fire
       11  c0 01 00 00  jump -> 13
       12  00 00 00 00  halt

    """
  expect list_programs(programs) == printed(expected)
}

test "a program that's written in bytes runs as its opcodes say" {
  programs = """
    program hand
      bytes 48 00 00 04  # set v in
      bytes 60 00 00 14  # sub v 20
      bytes 70 00 00 80  # scale v 128
      bytes 80 00 00 32  # min v 50
      bytes 90 00 00 0a  # max v 10
      bytes a0 02 00 28  # below v 40, to the end
      bytes b0 01 00 29  # atleast v 41, to the end
      bytes 10 00 00 00  # fire
    end
    """
  stimulus = """
    ticks 1
    box eye 1x1 at 0,0 weight 99
    box eye 1x1 at 1,0 weight 100
    box eye 1x1 at 2,0 weight 101
    box eye 1x1 at 3,0 weight 102
    """
  expected = """
    tick        0
    eye[1,0]    |
    eye[2,0]    |

    eye: 2 spikes
    1 tick, 4 cell runs, 29 instructions
    0 ticks overloaded: the busiest ran 29 instructions, budget 10,000

    """
  expect Files { programs, network: "layer eye 4x1 hand", stimulus }.run() == printed(expected)
}

test "a bytes line that splits a byte is a mistake, for both commands" {
  words = each("50 0 0 1000", "a0 1 00 064")

  // It's long enough for a jump over 16 instructions.
  programs = "program p\n  add v in\n  bytes {words}\n{"  fire\n".repeat(16)}end\n"
  expected = refused("cells:3: 'bytes' takes four bytes in hex, such as 58 00 00 04")
  expect Files { programs, network: "layer eye 3x1 p" }.run() == expected
  expect list_programs(programs) == expected
}

test "a word of a bytes line can hold several bytes" {
  programs = """
    program p
      bytes 10000000
      bytes 5000 0064
      bytes 50 00 0064
      bytes a0 010064
      bytes 58 00 00 04
    end
    """
  expected = """
    program p
        0  10 00 00 00  fire
        1  50 00 00 64  add v 100
        2  50 00 00 64  add v 100
        3  a0 01 00 64  below v 100 -> 5
        4  58 00 00 04  add v in

    """
  expect list_programs(programs) == printed(expected)
}

test "a late decay is reported at its own line, and no program is listed" {
  programs = "program early\n  fire\nend\nprogram late\n  add v in\n\n  decay v 32\n  fire\nend\n"
  expect list_programs(programs)
    == refused("cells:7: decay and leak have to come before all other instructions")
}
