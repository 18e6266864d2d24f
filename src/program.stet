// Loads a cell's byte program, and runs it.
import ./decay { Decay, Decayer, tick_by_tick }
import ./instruction { Instruction, Register, decode, instruction_bytes }
import ./level { Level, Tick, clamped }
import ./semantics {
  Run, Turn, decay_for, decayed, decays_only_cost, run_from, run_of, turns_from, turns_of,
}

// So that a jump's one byte can reach any later instruction.
pub const max_instructions = 256

// A cell's registers v, a, b and c.
pub type Registers = [Level; 4]

// Decays can only be at the start of a program, so each is run every time, before anything can see
// its register. That's what lets them make up for the ticks on which the program didn't run.
pub type Program { decays: List<(Register, Decay)>, pub readonly code: List<Instruction> }
  claim @decays.size <= @code.size
  claim every position, instruction in @code {
    (instruction.op is :decay | :leak) == (position < @decays.size)
  }
  // `decays` has just what those instructions say, and no register twice.
  claim every position, (register, decay) in @decays {
    register == @code[position].register
      and register != :input
      and decay == decay_for(@code, register)
  }
  claim every later in 0..@decays.size {
    every earlier in 0..later { @decays[earlier].0 != @decays[later].0 }
  }

pub table Flaw  | message: Str {
  invalid       | "these bytes aren't an instruction"
  too_long      | "a program can have at most 256 instructions"
  late_decay    | "decay and leak have to come before all other instructions"
  second_decay  | "this register already has a decay or a leak"
  jump_past_end | "this jumps past the end of the program"
}

// `position` counts instructions, from 0.
pub data Refused { position: Size, flaw: Flaw }

pub fn load(words: [[u8; instruction_bytes]]) -> Program fails Refused {
  claim never panics
  claim if fails refused { refused.position < words.size }
  claim if succeeds {
    result.code.size == words.size
      and every position, word in words { decode(word) == result.code[position] }
  }

  if words.size > max_instructions { fail Refused { position: max_instructions, flaw: :too_long } }
  var program = Program { decays: [], code: [] }
  for position, word in words {
    program.append(word, words.size - position - 1) catch flaw { fail Refused { position, flaw } }
  }

  program
}

fn Program.append(edit self, word: [u8; instruction_bytes], words_after: Size) {
  instruction = decode(word) else fail Flaw.invalid
  if instruction.skip > words_after { fail Flaw.jump_past_end }
  if decay_of(instruction) is some(decay) {
    if @code.size > @decays.size { fail Flaw.late_decay }
    if @decays.any(((register, _)) => register == instruction.register) { fail Flaw.second_decay }
    @decays.push((instruction.register, decay))
  }

  @code.push(instruction)
}

fn decay_of(instruction: Instruction) -> Decay? {
  match (instruction.op, instruction.operand) {
    (:decay, :number(rate)) => :exponential(u16(rate))
    (:leak, :number(loss)) => :linear(u16(loss))
    else => none
  }
}

pub data Outcome { fired: Bool, instructions: Int }

// `input` is the sum of the spikes that woke the cell, and `elapsed` is the ticks of decay that
// `kept` has missed.
pub inline fn Program.run(
  self,
  edit kept: Registers,
  input: Int,
  elapsed: Tick,
  edit decayer: Decayer,
) -> Outcome {
  claim terminates
  claim never panics

  // It decays each register by all of `elapsed`, and then does and counts just what the code says.
  spec meant = run_of(@code, decayed(@code, old kept, elapsed), input)
  claim kept == meant.kept()
  claim result.fired == meant.fired and result.instructions == meant.instructions

  // A run is never free, and never costs more than the program's length.
  claim min(@code.size, 1) <= result.instructions <= @code.size

  var registers = [kept[0], kept[1], kept[2], kept[3], clamped(input)]
  @catch_up(edit registers, elapsed, edit decayer)
  prove run_from(@code, 0, Run { registers, fired: false, instructions: 0 }) == meant
  proof decays_only_cost(@code, @decays.size, registers)

  var next = @decays.size, instructions = @decays.size, fired = false
  while next < @code.size {
    invariant run_from(@code, next, Run { registers, fired, instructions }) == meant

    instructions += 1
    _ = @run_next(edit next, edit registers, edit fired)
  }

  kept = [registers[0], registers[1], registers[2], registers[3]]
  Outcome { fired, instructions }
}

// What an instruction did. A result is the exact one, from before it was clamped.
pub type Effect = halted | fired | wrote(exact: Int) | tested(held: Bool) | jumped

// Runs the instruction at `next`, and moves that on, to the end if it halts. `run` and `trace` each
// call this from a loop of their own: `run` skips the decays and keeps no list, since every cell
// pays for it, while `trace` has to show them all as steps.
inline fn Program.run_next(
  self,
  edit next: Int,
  edit registers: [Level; 5],
  edit fired: Bool,
) -> Effect {
  instruction = @code[next]
  next += 1
  effect = execute(instruction, edit registers)
  match effect {
    :halted => next = @code.size
    :fired => fired = true
    :tested(true) | :jumped => next += instruction.skip
    :tested(false) | :wrote(_) => {}
  }

  effect
}

inline fn execute(instruction: Instruction, edit registers: [Level; 5]) -> Effect {
  operand = match instruction.operand {
    :number(number) => number
    :register(source) => registers[Int(source)]
  }

  edit register = registers[Int(instruction.register)]
  match instruction.op {
    :halt => :halted
    :fire => :fired
    :decay | :leak => store(edit register, register)  // It has already caught up.
    :set => store(edit register, operand)
    :add => store(edit register, Int(register) + operand)
    :sub => store(edit register, Int(register) - operand)
    :scale => store(edit register, Int(register) * operand / 256)
    :min => store(edit register, min(register, operand))
    :max => store(edit register, max(register, operand))
    :below => :tested(register < operand)
    :atleast => :tested(register >= operand)
    :jump => :jumped
  }
}

inline fn store(edit register: Level, exact: Int) -> Effect {
  register = clamped(exact)
  :wrote(exact)
}

// An instruction that ran. `position` counts from 0.
pub data Step { position: Size, effect: Effect }

// A run, with the registers that it left and each of its instructions.
pub data Trace { kept: Registers, fired: Bool, steps: List<Step> }

pub spec fn are_steps_of(steps: [Step], code: [Instruction], turns: [Turn]) -> Bool {
  steps.size == turns.size and every index, step in steps { step.tells(code, turns[index]) }
}

spec fn Step.tells(self, code: [Instruction], turn: Turn) -> Bool {
  instruction = code.get(turn.position) else return false
  @position == turn.position and match instruction.op {
    :halt => @effect is :halted
    :fire => @effect is :fired
    :jump => @effect is :jumped
    :below | :atleast => @effect is :tested(held) and held == turn.before.jumps(instruction)
    :decay | :leak | :set | :add | :sub | :scale | :min | :max =>
      @effect is :wrote(exact) and exact == turn.before.exact(instruction)
  }
}

// Works out the run of a cell whose registers have already decayed.
pub fn Program.trace(self, kept: Registers, input: Int) -> Trace {
  claim terminates
  claim never panics

  spec meant = run_of(@code, kept, input)
  spec turns = turns_of(@code, kept, input)
  claim result.kept == meant.kept() and result.fired == meant.fired

  // Its steps are those that run, and are as many as the budget is charged for.
  claim are_steps_of(result.steps, @code, turns)
  claim result.steps.size == meant.instructions

  var registers = [kept[0], kept[1], kept[2], kept[3], clamped(input)]
  var next = 0, steps = List<Step>(), fired = false
  while next < @code.size {
    invariant run_from(@code, next, Run { registers, fired, instructions: steps.size }) == meant
    invariant steps.size <= turns.size and are_steps_of(steps, @code, turns[..steps.size])
    invariant turns[steps.size..]
      == turns_from(@code, next, Run { registers, fired, instructions: steps.size })

    position = next
    effect = @run_next(edit next, edit registers, edit fired)
    steps.push(Step { position, effect })
  }

  Trace { kept: [registers[0], registers[1], registers[2], registers[3]], fired, steps }
}

// What's left of a cell's registers after some quiet ticks.
pub fn Program.faded(self, kept: Registers, elapsed: Tick, edit decayer: Decayer) -> Registers {
  claim result == decayed(@code, kept, elapsed)

  var registers = [kept[0], kept[1], kept[2], kept[3], 0]
  @catch_up(edit registers, elapsed, edit decayer)
  [registers[0], registers[1], registers[2], registers[3]]
}

inline fn Program.catch_up(self, edit registers: [Level; 5], elapsed: Tick, edit decayer: Decayer) {
  claim every each: Register {
    registers[Int(each)]
      == tick_by_tick(decay_for(@code, each), (old registers)[Int(each)], elapsed)
  }

  for done, (register, decay) in @decays {
    invariant every each: Register {
      registers[Int(each)]
        == if @decays[..done].any(entry => entry.0 == each) {
          tick_by_tick(decay_for(@code, each), (old registers)[Int(each)], elapsed)
        } else {
          (old registers)[Int(each)]
        }
    }

    registers[Int(register)] = decayer.after(decay, registers[Int(register)], elapsed)
  }
}
