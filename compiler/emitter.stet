// Compiles one translation to a routine.

import /block/opcodes
import /block/packed { put_number }
import /source { ParameterKind, Part, Translation }
import ./mistakes { Problem }
import ./symbols { Symbols }

pub fn message(symbols: Symbols, translation: Translation) -> List<u8> fails Problem {
  parameters = symbols.declarations[symbols.message_names.id(translation.name)].parameters
  emitter = Emitter { parameters }
  var code = List<u8>()
  put_number(edit code, symbols.language_names.id(translation.language))
  for part in translation.parts { code += emitter.compile_part(part) }
  code.push(opcodes.end)
  code
}

type Emitter { parameters: [(Text, ParameterKind)] }

fn Emitter.compile_part(self, part: Part) -> List<u8> fails Problem {
  match part {
    :text(words) => text(words)
    :show(parameter) => @show(parameter)
  }
}

fn Emitter.show(self, parameter: Str) -> List<u8> fails Problem {
  (index, kind) = @parameter(parameter)
  match kind {
    :count => instruction(opcodes.write_count, [index])
    :text => instruction(opcodes.write_string, [index])
  }
}

fn Emitter.parameter(self, name: Str) -> (Size, ParameterKind) fails Problem {
  index =
    @parameters.find_where(((declared, _)) => declared == name) else fail :unknown(:parameter, name)
  (index, @parameters[index].1)
}

fn instruction(opcode: u8, operands: [Size]) -> List<u8> {
  var code: List<u8> = [opcode]
  for operand in operands { put_number(edit code, operand) }
  code
}

fn text(words: Str) -> List<u8> {
  var code = List<u8>()
  for chunk in words.bytes.chunks(opcodes.max_text_size) {
    code.push(opcodes.text(chunk.size))
    code.extend(chunk)
  }

  code
}
