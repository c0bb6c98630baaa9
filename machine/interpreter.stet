// Runs the routines of block/opcodes. Every read is checked, so a block needn't be trusted.

part of parley

// The state of one call of `Catalog.format`.
type Machine {
  catalog: read Catalog,
  // The language that the caller asked for.
  language: Size,
  output: Output = Output.new(),
}

fn Machine.format(edit self, message: Size, edit buffer: [u8]) -> Report {
  block = @catalog.block
  start = block.cell(:message_code, @language, :message_names, message)
  if start == 0 { fail FormatError.untranslated_message }
  var header = Reader { bytes: block.bytes, at: start }
  _ = header.number()
  @run(header.at, edit buffer)
  written = @output.finish(edit buffer) else fail Damaged {}
  Report { written, full_size: @output.full_size }
}

fn Machine.run(edit self, start: Size, edit buffer: [u8]) {
  var code = Reader { bytes: @catalog.block.bytes, at: start }
  loop {
    opcode = code.byte()
    if opcode >= opcodes.first_text {
      @output.write(edit buffer, code.slice(opcodes.text_size(opcode)))
      continue
    }

    match opcode {
      opcodes.end => return
      else => fail Damaged {}
    }
  }
}
