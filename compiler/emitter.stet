// Compiles one translation to a routine.

import /block/opcodes
import /block/packed { put_number }
import /source { Part, Translation }
import ./mistakes { Problem }
import ./symbols { Symbols }

pub fn message(symbols: Symbols, translation: Translation) -> List<u8> fails Problem {
  var code = List<u8>()
  put_number(edit code, symbols.language_names.id(translation.language))
  for part in translation.parts { code += compile_part(part) }
  code.push(opcodes.end)
  code
}

fn compile_part(part: Part) -> List<u8> {
  match part {
    :text(words) => text(words)
  }
}

fn text(words: Str) -> List<u8> {
  var code = List<u8>()
  for chunk in words.bytes.chunks(opcodes.max_text_size) {
    code.push(opcodes.text(chunk.size))
    code.extend(chunk)
  }

  code
}
