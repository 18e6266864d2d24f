fn bytes_of(body: Str) -> Text {
  programs = assemble("program p\n{body}\nend")
  program = programs.get("p") else panic("it was just assembled")
  program.code.map(instruction => codec.hex(instruction.encode())).join(" ")
}

test "every form of instruction" {
  expect bytes_of("") == ""
  expect bytes_of("decay v 64\nleak c 1\nadd v in\nset in -1")
    == "20000040 33000001 58000004 4400ffff"
  expect bytes_of("below a b done\nfire\njump last\nlast: halt\ndone:")
    == "a9030002 10000000 c0000000 00000000"
  expect bytes_of("bytes c0 01 00 00\nbytes 10000000") == "c0010000 10000000"
}

test "spaces can go between any bytes, and never inside one" {
  // Each bit of `gaps` puts a space before one of the digits.
  (digits, gaps) = (each("500064", "5000064", "50000064", "500000640", "5000006400"), each(0..128))
  var words = ""
  for position, digit in digits.bytes {
    if position > 0 and (gaps >> (position - 1)) % 2 == 1 { words.push(' ') }
    words.add("{Char(digit)}")
  }

  if digits.size == 8 and words.words().all(word => word.size % 2 == 0) {
    expect bytes_of("bytes {words}") == digits
  } else {
    expect mistake_in_body("bytes {words}")
      == "2: 'bytes' takes four bytes in hex, such as 58 00 00 04"
  }
}

test "each register has its number, on either side of an instruction" {
  registers = ["v", "a", "b", "c", "in"]
  (left, right) = (each(0..5), each(0..5))
  expected = "{(0x48 + left).hex(2)}0000{right.hex(2)}"
  expect bytes_of("set {registers[left]} {registers[right]}") == expected
  expect bytes_of("bytes {expected}") == expected
}

test "comments, tabs and a file from Windows" {
  expect assemble("\u{feff}# cells\r\nprogram p\r\n\tfire # always\r\nend\r\n").keys() == ["p"]
}

test "a jump over the longest program" {
  expect bytes_of("jump out\n{"fire\n".repeat(255)}out:").starts_with("c0ff0000")
  expect mistake_in("program p\njump out\n{"fire\n".repeat(256)}out:\nend")
    == "258: a program can have at most 256 instructions"
}

fn mistake_in(text: Str) -> Text {
  _ = assemble(text) catch mistake { return "{mistake.line}: {mistake.message}" }
  "none"
}

test mistake_in {
  "fire"                      => "1: expected 'program NAME'"
  "end"                       => "1: there's no program to end"
  "\nprogram p"               => "2: this program has no 'end'"
  "program p\nprogram q\nend" => "1: this program has no 'end'"
  "program p\nend\nprogram p" => "3: there's already a program named 'p'"
  "program a-b"               => "1: a name is a letter and then letters, digits or _, not 'a-b'"
  "program a_1\nend"          => "none"
  "program 2"                 => "1: a name is a letter and then letters, digits or _, not '2'"
}

fn mistake_in_body(body: Str) -> Text { mistake_in("program p\n{body}\nend") }

test mistake_in_body {
  "spike"            => "2: there's no instruction named 'spike'"
  "fire v"           => "2: 'fire' takes nothing"
  "add d 1"          => "2: the registers are v, a, b, c and in, not 'd'"
  "decay v 257"      => "2: 'decay' takes v, a, b or c, and a number from 0 to 256"
  "fire\n\nleak v 1" => "4: decay and leak have to come before all other instructions"
  "jump out"         => "2: there's no label named 'out'"
  "top: jump top"    => "2: a jump can only go forward"
  "x:\nx:"           => "3: there's already a label named 'x'"
  "bytes 10 00"      => "2: 'bytes' takes four bytes in hex, such as 58 00 00 04"
  "bytes ff000000"   => "2: these bytes aren't an instruction"
  "bytes c0010000"   => "2: this jumps past the end of the program"
}

test "a number that's too large for a register" {
  expect mistake_in_body("add v 32768").ends_with("from -32768 to 32767, not '32768'")
}
