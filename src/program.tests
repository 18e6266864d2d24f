import ./instruction { Op }

fn program_of(code: [Instruction]) -> Program {
  load(code.map(instruction => instruction.encode()))
}

fn on_v(op: Op, number: Level, skip: u8 = 0) -> Instruction {
  Instruction { op, operand: :number(number), skip }
}

fn Program.run_alone(self, edit registers: Registers, input: Int, elapsed: Tick) -> Outcome {
  var decayer = Decayer()
  @run(edit registers, input, elapsed, edit decayer)
}

const fire = Instruction { op: :fire }
const add_input = Instruction { op: :add, operand: :register(:input) }

fn calculate(op: Op, v: Level, operand: Level) -> Level {
  var registers: Registers = [v, 0, 0, 0]
  _ = program_of([on_v(op, operand)]).run_alone(edit registers, 0, 1)
  registers[0]
}

test calculate {
  :set, 1, -7              => -7
  :add, 30_000, 30_000     => 32_767
  :add, -30_000, -30_000   => -32_768
  :sub, 5, 7               => -2
  :sub, 0, -32_768         => 32_767
  :scale, -5, 128          => -2
  :scale, -32_768, -32_768 => 32_767
  :min, 3, -4              => -4
  :max, 3, -4              => 3
}

fn jumps(op: Op, v: Level, threshold: Level) -> Bool {
  var registers: Registers = [v, 0, 0, 0]
  not program_of([on_v(op, threshold, skip: 1), fire]).run_alone(edit registers, 0, 1).fired
}

test jumps {
  :below, 9, 10    => true
  :below, 10, 10   => false
  :atleast, 9, 10  => false
  :atleast, 10, 10 => true
}

test "a leaky cell fires only if its spikes come close together" {
  program =
    program_of([on_v(:decay, 128), add_input, on_v(:below, 100, skip: 2), fire, on_v(:set, 0)])
  var registers: Registers = [0; 4]
  expect program.run_alone(edit registers, 80, 1) == Outcome { fired: false, instructions: 3 }
  expect not program.run_alone(edit registers, 80, 3).fired and registers[0] == 90
  expect program.run_alone(edit registers, 80, 1) == Outcome { fired: true, instructions: 5 }
  expect registers[0] == 0
}

test "each register catches up on the whole spell, by its own decay" {
  program = program_of([
    Instruction { op: :leak, register: :c, operand: :number(3) },
    Instruction { op: :decay, register: :a, operand: :number(1) },
    on_v(:leak, 1),
  ])
  for (elapsed, expected) in [
    (0, [30_000, 256, 7, -30_000]),
    (255, [29_745, 1, 7, -29_235]),
    (256, [29_744, 0, 7, -29_232]),
    (29_999, [1, 0, 7, 0]),
    (65_536, [0, 0, 7, 0]),
  ] {
    var registers: Registers = [30_000, 256, 7, -30_000]
    expect program.run_alone(edit registers, 0, Tick(elapsed)).instructions == 3
    expect registers.map(level => Int(level)) == expected
  }
}

fn input_seen(sum: Int) -> Level {
  var registers: Registers = [0; 4]
  _ = program_of([add_input]).run_alone(edit registers, sum, 1)
  registers[0]
}

test input_seen {
  -5      => -5
  32_768  => 32_767
  -32_769 => -32_768
  1 << 40 => 32_767
}

test "a trace has just the instructions that ran, and what each did" {
  program = program_of([
    on_v(:leak, 3),
    add_input,
    on_v(:below, 0, skip: 1),
    on_v(:scale, -300),
    on_v(:below, 0, skip: 1),
    on_v(:set, 5),
    fire,
    Instruction { op: :jump, skip: 1 },
    fire,
    Instruction { op: :halt },
    fire,
  ])
  expect program.trace([7, 1, 2, 3], 40_000) == Trace {
    kept: [-32_768, 1, 2, 3],
    fired: true,
    steps: [
      Step { position: 0, effect: :wrote(7) },
      Step { position: 1, effect: :wrote(32_774) },
      Step { position: 2, effect: :tested(false) },
      Step { position: 3, effect: :wrote(-38_398) },
      Step { position: 4, effect: :tested(true) },
      Step { position: 6, effect: :fired },
      Step { position: 7, effect: :jumped },
      Step { position: 9, effect: :halted },
    ],
  }
}

test "programs that are refused" {
  expect program_of([add_input, on_v(:decay, 1)]) fails Refused { position: 1, flaw: :late_decay }
  expect program_of([on_v(:leak, 1), on_v(:decay, 1)]) fails Refused {
    position: 1,
    flaw: :second_decay,
  }

  expect program_of([on_v(:below, 0, skip: 2), fire]) fails Refused {
    position: 0,
    flaw: :jump_past_end,
  }

  expect load([[0xff, 0, 0, 0]]) fails Refused { position: 0, flaw: :invalid }
  expect program_of(List.filled(256, fire)).code.size == 256
  expect program_of(List.filled(257, fire)) fails Refused { position: 256, flaw: :too_long }
}
