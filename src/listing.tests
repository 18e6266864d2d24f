import ./assembler { assemble }

test "bytes that were written by hand are listed with their meaning" {
  programs = assemble("program p\nbytes 59000004\nbytes c0010000\nbytes 4000ffff\nend")
  expect programs.map((name, program) => listing(name, program)).join("") == """
    program p
        0  59 00 00 04  add a in
        1  c0 01 00 00  jump -> 3
        2  40 00 ff ff  set v -1

    """
}
