// Writes the steps of one routine at a time, and fills in the distances between them.

import ../block/opcodes { mark_bits, max_text_size }

pub type Assembler {
  pub readonly code: List<u8> = [],
  // Where the latest step starts. Text can be added to it until it's given an opcode.
  step: Size = 0,
  // Distances take 8 bytes instead of 2.
  pub readonly is_far: Bool = false,
  // A distance didn't fit, so the routine has to be written again with `is_far`.
  pub readonly is_too_long: Bool = false,
  // Where the distances are of the jumps that don't lead anywhere yet.
  open_jumps: List<Size> = [],
}

pub fn Assembler.new() -> Assembler { Assembler {} }

pub fn Assembler.restart(edit self, is_far: Bool) {
  @code.clear()
  @open_jumps.clear()
  @is_far = is_far
  @is_too_long = false
}

pub inline fn Assembler.byte(edit self, byte: u8) { @code.push(byte) }

pub fn Assembler.operand(edit self, number: Size) {
  if number < opcodes.long_operand {
    @code.push(u8(number))
  } else {
    @code.put_le64((u64(number) << 8) | opcodes.long_operand)
  }
}

// Returns where the step starts.
pub inline fn Assembler.start_step(edit self) -> ignorable Size {
  @step = @code.size
  @code.push(0)
  @step
}

// Ends the step with an opcode, and starts another.
pub fn Assembler.instruction(edit self, opcode: u8, operands: [Size] = []) {
  @byte(opcode)
  for operand in operands { @operand(operand) }
  @start_step()
}

// Adds UTF-8 to the step, and to further steps if it's long.
pub fn Assembler.text(edit self, words: [u8]) {
  var rest = words
  while rest.size > max_text_size - @code[@step] {
    fitting = rest[..max_text_size - @code[@step]].trim_partial_char()
    @add_to_step(fitting)
    @instruction(opcodes.next)
    rest = rest[fitting.size..]
  }

  @add_to_step(rest)
}

// The step has to have room for the words.
pub inline fn Assembler.add_to_step(edit self, words: [u8]) {
  @code[@step] += u8(words.size)
  @code.extend(words)
}

// A choice that's being written.
pub type Choice {
  start: Size,
  pub readonly slot_count: Size,
  pub readonly is_text: Bool,
  // How many jumps were open before it.
  outer_jumps: Size,
}

// Writes a jump table that leads nowhere yet. If the forms are all text, `text_size` is their size
// in all, with a byte more for each.
pub fn Assembler.start_choice(edit self, slot_count: Size, text_size: Size?) -> Choice {
  start = @code.size
  table_size = slot_count * if @is_far { 8 } else { 2 }
  is_text = text_size is some(size)
    and not @is_far
    and 1 + table_size + size <= opcodes.max_text_choice_size
  @byte(if @is_far { opcodes.far_choice } else { opcodes.near_choice })
  @code.grow_by(table_size, 0)
  Choice { start, slot_count, is_text, outer_jumps: @open_jumps.size }
}

// Returns 0 if the slot leads nowhere yet.
pub inline fn Assembler.entry(self, choice: Choice, slot: Size) -> u64 {
  table = choice.start + 1
  if @is_far { @code.load_le64(table + 8 * slot) } else { @code.load_le16(table + 2 * slot) }
}

pub inline fn Assembler.set_entry(edit self, choice: Choice, slot: Size, entry: u64) {
  @set_distance(choice.start + 1 + slot * if @is_far { 8 } else { 2 }, entry)
}

pub inline fn Choice.entry_for(self, form: Size) -> u64 { u64(form - @start) << mark_bits }

inline fn Assembler.set_distance(edit self, at: Size, distance: u64) {
  if @is_far {
    @code.store_le64(at, distance)
  } else if u16.of(distance) is some(near) {
    @code.store_le16(at, near)
  } else {
    @is_too_long = true
  }
}

// Ends a form with a jump over the later ones.
pub fn Assembler.jump_to_end(edit self) {
  @byte(if @is_far { opcodes.far_jump } else { opcodes.jump })
  @open_jumps.push(@code.size)
  if @is_far { @code.put_le64(0) } else { @code.put_le16(0) }
}

// Follows the last form, and leaves a step open for what comes after the choice.
pub fn Assembler.end_choice(edit self, choice: Choice) {
  if choice.is_text {
    @code[choice.start] = u8(@code.size - choice.start)
    @start_step()
    return
  }

  if @code[@step] != 0 { @instruction(opcodes.next) }
  for index in choice.outer_jumps..@open_jumps.size {
    jump = @open_jumps[index]
    @set_distance(jump, u64(@step - jump))
  }

  @open_jumps.truncate(choice.outer_jumps)
}

// Writes `by_exact_count` for counts in rising order, and returns where its pairs start.
pub fn Assembler.exact_counts(edit self, counts: [Int]) -> Size {
  @byte(opcodes.by_exact_count)
  @operand(counts.size)
  pairs = @code.size
  for count in counts {
    @code.put_le_i64(count)
    @code.put_le64(0)
  }

  @start_step()
  pairs
}

pub fn Assembler.set_exact_form(edit self, pairs: Size, index: Size, form: Size) {
  at = pairs + index * opcodes.exact_pair_size + 8
  @code.store_le64(at, u64(form - at))
}
