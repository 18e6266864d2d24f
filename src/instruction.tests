test "words, worked by hand" {
  expect decode([0x00, 0, 0, 0]) == Instruction { op: :halt }
  expect decode([0x10, 0, 0, 0]) == Instruction { op: :fire }
  expect decode([0x21, 0, 1, 0]) == Instruction { op: :decay, register: :a, operand: :number(256) }
  expect decode([0x58, 0, 0, 4]) == Instruction { op: :add, operand: :register(:input) }
  expect decode([0xa3, 2, 0xff, 0xfe])
    == Instruction { op: :below, register: :c, operand: :number(-2), skip: 2 }
  expect decode([0xc0, 255, 0, 0]) == Instruction { op: :jump, skip: 255 }
}

test "bytes that aren't an instruction" {
  expect decode([0xd0, 0, 0, 0]) is none  // There's no such operation.
  expect decode([0x55, 0, 0, 0]) is none and decode([0x58, 0, 0, 5]) is none  // Or such a register.
  expect decode([0x50, 1, 0, 0]) is none and decode([0x10, 0, 0, 1]) is none  // A field is unused.
  expect decode([0x20, 0, 1, 1]) is none and decode([0x30, 0, 0x80, 0]) is none  // Out of range.
  expect decode([0x24, 0, 0, 1]) is none  // `in` isn't kept, so it can't decay.
  expect decode([0x28, 0, 0, 1]) is none  // A rate has to stay the same through a quiet spell.
}

test "no two words mean the same instruction" {
  for head in 0..256 {
    bytes = [u8(head), 0, 0, 1]
    if decode(bytes) is some(instruction) { expect instruction.encode() == bytes }
  }
}
