// Loads a cell's byte program, and runs it.
import ./decay { Decay, Decayer }
import ./instruction { Instruction, Register, decode, instruction_bytes }
import ./level { Level, Tick, clamped }

// So that a jump's one byte can reach any later instruction.
pub const max_instructions = 256

// A cell's registers v, a, b and c.
pub type Registers = [Level; 4]

// Decays can only be at the start of a program, so each is run every time, before anything can see
// its register. That's what lets them make up for the ticks on which the program didn't run.
pub type Program { decays: List<(Register, Decay)>, pub readonly code: List<Instruction> }
  claim @decays.size <= @code.size
  claim every position, instruction in @code {
    (instruction.op is :decay | :leak) == (position < @decays.size)
  }

pub table Flaw  | message: Str {
  invalid       | "these bytes aren't an instruction"
  too_long      | "a program can have at most 256 instructions"
  late_decay    | "decay and leak have to come before all other instructions"
  second_decay  | "this register already has a decay or a leak"
  jump_past_end | "this jumps past the end of the program"
}

// `position` counts instructions, from 0.
pub data Refused { position: Size, flaw: Flaw }

pub fn load(words: [[u8; instruction_bytes]]) -> Program fails Refused {
  claim never panics

  if words.size > max_instructions { fail Refused { position: max_instructions, flaw: :too_long } }
  var program = Program { decays: [], code: [] }
  for position, word in words {
    program.append(word, words.size - position - 1) catch flaw { fail Refused { position, flaw } }
  }

  program
}

fn Program.append(edit self, word: [u8; instruction_bytes], words_after: Size) {
  instruction = decode(word) else fail Flaw.invalid
  if instruction.skip > words_after { fail Flaw.jump_past_end }
  if decay_of(instruction) is some(decay) {
    if @code.size > @decays.size { fail Flaw.late_decay }
    if @decays.any(((register, _)) => register == instruction.register) { fail Flaw.second_decay }
    @decays.push((instruction.register, decay))
  }

  @code.push(instruction)
}

fn decay_of(instruction: Instruction) -> Decay? {
  match (instruction.op, instruction.operand) {
    (:decay, :number(rate)) => :exponential(u16(rate))
    (:leak, :number(loss)) => :linear(u16(loss))
    else => none
  }
}

pub data Outcome { fired: Bool, instructions: Int }

// `input` is the sum of the spikes that woke the cell, and `elapsed` is the ticks since it last
// ran.
pub inline fn Program.run(
  self,
  edit kept: Registers,
  input: Int,
  elapsed: Tick,
  edit decayer: Decayer,
) -> Outcome {
  claim terminates
  claim never panics

  // A run is never free, and never costs more than the program's length.
  claim min(@code.size, 1) <= result.instructions <= @code.size

  var registers = [kept[0], kept[1], kept[2], kept[3], clamped(input)]
  for (register, decay) in @decays {
    registers[Int(register)] = decayer.after(decay, registers[Int(register)], elapsed)
  }

  var next = @decays.size, instructions = @decays.size, fired = false
  while next < @code.size {
    instruction = @code[next]
    next += 1
    instructions += 1
    operand = match instruction.operand {
      :number(number) => number
      :register(source) => registers[Int(source)]
    }

    edit register = registers[Int(instruction.register)]
    match instruction.op {
      :halt => break
      :fire => fired = true
      :decay | :leak => panic("load keeps the decays at the start")
      :set => register = operand
      :add => register = clamped(Int(register) + operand)
      :sub => register = clamped(Int(register) - operand)
      :scale => register = clamped(Int(register) * operand / 256)
      :min => register = min(register, operand)
      :max => register = max(register, operand)
      :below => if register < operand { next += instruction.skip }
      :atleast => if register >= operand { next += instruction.skip }
      :jump => next += instruction.skip
    }
  }

  kept = [registers[0], registers[1], registers[2], registers[3]]
  Outcome { fired, instructions }
}
