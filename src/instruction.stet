// The instruction set. Each instruction is a word of four bytes, with the highest first:
//
//   4 bits   the operation
//   1 bit    set if the operand is a register, and clear if it's a number
//   3 bits   the register that's changed or tested
//   8 bits   how many instructions a jump skips. Jumps only go forward, so every program ends
//   16 bits  the operand
//
// The fields that an operation doesn't use are zero.
import ./level { Level }

must not panic

pub const instruction_bytes = 4

// What follows the operation's name.
pub table Form | has_operands: Bool | has_label: Bool | usage: Str {
  bare         | false              | false           | "nothing"
  goto         | false              | true            | "a label"
  fraction     | true               | false           | "v, a, b or c, and a number from 0 to 256"
  amount       | true               | false           | "v, a, b or c, and a number from 0 to 32767"
  arithmetic   | true               | false           | "a register, and a register or a number"
  threshold    | true               | true            | "a register, a register or a number, and a label"
}

// An operation's position is its opcode.
pub table Op | form: Form {
  halt       | :bare
  fire       | :bare
  decay      | :fraction
  leak       | :amount
  set        | :arithmetic
  add        | :arithmetic
  sub        | :arithmetic
  scale      | :arithmetic
  min        | :arithmetic
  max        | :arithmetic
  below      | :threshold
  atleast    | :threshold
  jump       | :goto
}

// The numbers in README.md's table, which students write `bytes` lines from.
spec fn opcode_of(op: Op) -> Int {
  match op {
    :halt => 0x0
    :fire => 0x1
    :decay => 0x2
    :leak => 0x3
    :set => 0x4
    :add => 0x5
    :sub => 0x6
    :scale => 0x7
    :min => 0x8
    :max => 0x9
    :below => 0xa
    :atleast => 0xb
    :jump => 0xc
  }
}

// A cell keeps the first four between runs. The last starts each run as the sum of its spikes.
pub table Register | word: Str {
  v                | "v"
  a                | "a"
  b                | "b"
  c                | "c"
  input            | "in"
}

pub fn register_named(word: Str) -> Register? {
  Register.all.first_where(register => register.word == word)
}

pub type KeptRegister = Register where it != :input

pub type Operand = number(Level) | register(Register)

pub data Instruction {
  op: Op,
  register: Register = :v,
  operand: Operand = :number(0),
  skip: u8 = 0,
}

pub fn Instruction.is_valid(self) -> Bool {
  form = @op.form
  if @skip != 0 and not form.has_label { return false }
  match form {
    :bare | :goto => @register == :v and @operand == :number(0)
    :fraction => @register != :input and @operand is :number(0..=256)
    :amount => @register != :input and @operand is :number(0..=32_767)
    :arithmetic | :threshold => true
  }
}

pub fn Instruction.encode(self) -> [u8; instruction_bytes] {
  claim if @is_valid() { decode(result) == self }
  claim result[0] / 16 == opcode_of(@op)

  (mode, operand) = match @operand {
    :number(number) => (0, u16.wrap(number))
    :register(register) => (8, u16(Int(register)))
  }

  [u8(16 * Int(@op) + mode + Int(@register)), @skip, u8(operand / 256), u8(operand % 256)]
}

// Returns none for bytes that aren't an instruction.
pub fn decode(bytes: [u8; instruction_bytes]) -> Instruction? {
  claim if result is some(instruction) { instruction.is_valid() }
  claim if result is some(instruction) { bytes[0] / 16 == opcode_of(instruction.op) }

  [head, skip, high, low] = bytes
  bits = 256 * u16(high) + low
  instruction = Instruction {
    op: try Op.all.get(head / 16),
    register: try Register.all.get(head % 8),
    operand: if head % 16 >= 8 {
      :register(try Register.all.get(bits))
    } else {
      :number(Level.wrap(bits))
    },
    skip,
  }

  if instruction.is_valid() { instruction } else { none }
}
