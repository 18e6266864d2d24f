// Turns the text of a programs file into bytes, and loads those.
import codec
import ./instruction { Instruction, Op, Operand, decode, instruction_bytes, register_named }
import ./level { Level, max_level, min_level }
import ./program { Flaw, Program, load, max_instructions }
import ./source { Line, Mistake, each_line }

// A program whose `end` hasn't been read yet. `labels` gives the position that each one marks.
type Draft {
  name: Text,
  line: Int,
  statements: List<Statement> = [],
  labels: Map<Text, Size> = Map(),
}
  claim @statements.size <= max_instructions
  claim every _, position in @labels { position <= @statements.size }

// An instruction, and the label that it jumps to.
type Statement { line: Int, instruction: Instruction, label: Text? = none }

pub fn assemble(text: Str) -> Map<Text, Program> fails Mistake {
  claim never panics

  var programs = Map<Text, Program>()
  var open: Draft? = none
  each_line(text, line => match line.words {
    ["program", name] => {
      if open is some(draft) { fail draft.unfinished() }
      line.check_name(name)
      if programs.has(name) {
        fail line.mistake("there's already a program named '{name}'")
      }

      open = Draft { name, line: line.number }
    }
    ["end"] => {
      draft = open.take() else fail line.mistake("there's no program to end")
      programs[draft.name] = draft.finish()
    }
    else => {
      edit draft = open else fail line.mistake("expected 'program NAME'")
      draft.add(line)
    }
  })

  if open is some(draft) { fail draft.unfinished() }
  programs
}

fn Draft.unfinished(self) -> Mistake {
  Mistake { line: @line, message: "this program has no 'end'" }
}

fn Draft.add(edit self, line: Line) {
  var words = line.words[..]
  while words.first() is some(word) and word.strip_suffix(":") is some(label) {
    line.check_name(label)
    if @labels.has(label) { fail line.mistake("there's already a label named '{label}'") }
    @labels[label] = @statements.size
    words = words[1..]
  }

  name = words.first() else return
  if @statements.size == max_instructions { fail line.mistake(Flaw.too_long.message) }
  @statements.push(
    if name == "bytes" {
      read_bytes(line, words[1..])
    } else {
      read_statement(line, name, words[1..])
    }
  )
}

fn read_statement(line: Line, name: Str, arguments: [Str]) -> Statement {
  op = Op.from_name(name) else fail line.mistake("there's no instruction named '{name}'")
  misused = line.mistake("'{name}' takes {op.form.usage}")
  if arguments.size != 2 * Int(op.form.has_operands) + Int(op.form.has_label) { fail misused }

  var statement = Statement { line: line.number, instruction: Instruction { op } }
  if op.form.has_operands {
    statement.instruction.register = register_named(arguments[0])
      else fail line.mistake("the registers are v, a, b, c and in, not '{arguments[0]}'")
    statement.instruction.operand = read_operand(line, arguments[1])
  }

  if op.form.has_label { statement.label = arguments[arguments.size - 1] }
  if not statement.instruction.is_valid() { fail misused }
  statement
}

fn read_operand(line: Line, word: Str) -> Operand {
  if register_named(word) is some(register) { return :register(register) }
  :number(Level(line.integer(word, "an operand that isn't a register", min_level, max_level)))
}

// Reads an instruction that was assembled by hand, such as "bytes 58 00 00 04".
fn read_bytes(line: Line, arguments: [Str]) -> Statement {
  // It's the instruction that its words' whole bytes make. Any other line is refused.
  claim match written_instruction(arguments) {
    some(instruction) => succeeds and result.instruction == instruction
    none => fails Mistake(mistake) and mistake.line == line.number
  }

  misused = line.mistake("'bytes' takes four bytes in hex, such as 58 00 00 04")
  var bytes = List<u8>()
  for word in arguments { bytes.append(codec.from_hex(word) else fail misused) }
  [a, b, c, d] = bytes else fail misused
  instruction = decode([a, b, c, d]) else fail line.mistake(Flaw.invalid.message)
  Statement { line: line.number, instruction }
}

spec fn written_instruction(words: [Str]) -> Instruction? {
  if not words.all(word => codec.is_hex(word)) { return none }
  [a, b, c, d] = words.flat_map(word => codec.hex_decoded(word) else []) else return none
  decode([a, b, c, d])
}

fn Draft.finish(self) -> Program {
  var words = List<[u8; instruction_bytes]>()
  for position, statement in @statements {
    words.push(Instruction { ..statement.instruction, skip: @skip_at(position) }.encode())
  }

  load(words) catch refused {
    fail Mistake { line: @statements[refused.position].line, message: refused.flaw.message }
  }
}

fn Draft.skip_at(self, position: Size) -> u8 {
  Statement { line, instruction, label } = @statements[position]
  name = label else return instruction.skip
  target = @labels.get(name) else fail Mistake { line, message: "there's no label named '{name}'" }
  if target <= position { fail Mistake { line, message: "a jump can only go forward" } }
  u8(target - position - 1)
}
