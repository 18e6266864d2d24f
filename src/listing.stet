// Shows a program's bytes beside the instructions that they mean.
import ./instruction { Instruction }
import ./program { Program }

pub fn listing(name: Str, program: Program) -> Text {
  var text = "program {name}\n"
  for position, instruction in program.code {
    bytes = instruction.encode().map(byte => byte.hex(2)).join(" ")
    text.add("{"{position}".pad_start(5)}  {bytes}  {describe(instruction, position)}\n")
  }

  text
}

pub fn describe(instruction: Instruction, position: Size) -> Text {
  var text = "{instruction.op.name}"
  if instruction.op.form.has_operands {
    text.add(match instruction.operand {
      :number(number) => " {instruction.register.word} {number}"
      :register(source) => " {instruction.register.word} {source.word}"
    })
  }

  if instruction.op.form.has_label { text.add(" -> {position + 1 + instruction.skip}") }
  text
}
