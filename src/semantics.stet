// What a cell's code means, for claims to compare the emulator with. Here a cell decays on every
// tick, whether or not it runs. This shares no arithmetic with the interpreter, so that a slip in
// one can't change the other.
import ./decay { Decay, tick_by_tick }
import ./instruction { Instruction, Register }
import ./level { Level }

// What's left of the registers v, a, b and c after some ticks.
pub spec fn decayed(code: [Instruction], kept: [Level; 4], ticks: Int) -> [Level; 4] {
  [
    Level(tick_by_tick(decay_for(code, :v), kept[0], ticks)),
    Level(tick_by_tick(decay_for(code, :a), kept[1], ticks)),
    Level(tick_by_tick(decay_for(code, :b), kept[2], ticks)),
    Level(tick_by_tick(decay_for(code, :c), kept[3], ticks)),
  ]
}

// A register that no `decay` or `leak` names loses nothing.
pub spec fn decay_for(code: [Instruction], register: Register) -> Decay {
  found = code.first_where(each => each.op is :decay | :leak and each.register == register)
  match found {
    some(Instruction { op: :decay, operand: :number(rate), .. }) if 0 <= rate <= 256 =>
      :exponential(u16(rate))
    some(Instruction { op: :leak, operand: :number(loss), .. }) if loss >= 0 => :linear(u16(loss))
    else => :linear(0)
  }
}

// A run, or the part of it that has happened so far. The last register is `in`.
pub spec data Run { registers: [Level; 5], fired: Bool, instructions: Int }

pub spec fn Run.kept(self) -> [Level; 4] {
  [@registers[0], @registers[1], @registers[2], @registers[3]]
}

// The run of a cell whose registers have already decayed, and whose spikes add up to `input`.
pub spec fn run_of(code: [Instruction], kept: [Level; 4], input: Int) -> Run {
  registers = [kept[0], kept[1], kept[2], kept[3], nearest_level(input)]
  run_from(code, 0, Run { registers, fired: false, instructions: 0 })
}

pub spec fn run_from(code: [Instruction], position: Int, run: Run) -> Run {
  decreases max(code.size - position, 0)

  instruction = code.get(position) else return run
  after = run.after(instruction)
  if instruction.op == :halt { return after }
  run_from(code, position + 1 + if run.jumps(instruction) { instruction.skip } else { 0 }, after)
}

// An instruction that runs, and the run up to there.
pub spec data Turn { position: Int, before: Run }

// The instructions that `run_from` runs, in order. Each of them is counted.
pub spec fn turns_from(code: [Instruction], position: Int, run: Run) -> [Turn] {
  decreases max(code.size - position, 0)
  claim run.instructions + result.size == run_from(code, position, run).instructions

  instruction = code.get(position) else return []
  turn = Turn { position, before: run }
  if instruction.op == :halt { return [turn] }
  next = position + 1 + if run.jumps(instruction) { instruction.skip } else { 0 }
  [turn] + turns_from(code, next, run.after(instruction))
}

pub spec fn turns_of(code: [Instruction], kept: [Level; 4], input: Int) -> [Turn] {
  registers = [kept[0], kept[1], kept[2], kept[3], nearest_level(input)]
  turns_from(code, 0, Run { registers, fired: false, instructions: 0 })
}

spec fn Run.after(self, instruction: Instruction) -> Run {
  var registers = @registers
  registers[Int(instruction.register)] = nearest_level(@exact(instruction))
  Run { registers, fired: @fired or instruction.op == :fire, instructions: @instructions + 1 }
}

// What an instruction gives its register, before that's clamped.
pub spec fn Run.exact(self, instruction: Instruction) -> Int {
  left = Int(@registers[Int(instruction.register)])
  right = @operand(instruction)
  match instruction.op {
    :set => right
    :add => left + right
    :sub => left - right
    :scale => left * right / 256
    :min => min(left, right)
    :max => max(left, right)
    :halt | :fire | :decay | :leak | :below | :atleast | :jump => left
  }
}

pub spec fn Run.jumps(self, instruction: Instruction) -> Bool {
  is_below = @registers[Int(instruction.register)] < @operand(instruction)
  instruction.op == :jump or instruction.op == if is_below { :below } else { :atleast }
}

spec fn Run.operand(self, instruction: Instruction) -> Int {
  match instruction.operand {
    :number(number) => number
    :register(source) => @registers[Int(source)]
  }
}

spec fn nearest_level(exact: Int) -> Level {
  // Nothing that a register can hold is closer, so a result never wraps round.
  claim every other: Level { (exact - result).abs() <= (exact - other).abs() }

  if exact > 32_767 { 32_767 } else if exact < -32_768 { -32_768 } else { Level(exact) }
}

// A run counts the decays at the start of its code, whose work `decayed` has already done.
pub proof fn decays_only_cost(code: [Instruction], count: Size, registers: [Level; 5]) {
  require count <= code.size, every position in 0..count { code[position].op is :decay | :leak }
  claim run_from(code, 0, Run { registers, fired: false, instructions: 0 })
    == run_from(code, count, Run { registers, fired: false, instructions: count })

  if count > 0 { decays_only_cost(code, count - 1, registers) }
}

pub proof fn one_more_tick(code: [Instruction], kept: [Level; 4], ticks: Int) {
  require ticks >= 0
  claim decayed(code, kept, ticks + 1) == decayed(code, decayed(code, kept, ticks), 1)
}
