// Finds a number's plural or ordinal category, within the call's limit on steps.
//
// A language may have any number of rules, so going through long ones takes steps of its own. A
// call remembers what they gave, or it couldn't afford many choices in such a language.

part of parley

const max_remembered = 64

data Question { language: Size, is_ordinal: Bool, number: Number }

// The slots that long rules have given. Once it's full, each new one replaces the last.
data Memory { size: MemorySize, questions: [Question; max_remembered], slots: [u8; max_remembered] }

spec fn Memory.is_true_of(self, catalog: Catalog) -> Bool {
  every at in 0..@size {
    question = @questions[at]
    catalog.languages.get(question.language) is some(language)
      and @slots[at] == language.rules(question.is_ordinal).plain_slot(question.number)
  }
}

type MemorySize = Int where 0 <= it <= max_remembered

inline fn Machine.category_slot(
  edit self,
  language: Language,
  is_ordinal: Bool,
  number: Number,
) -> Size {
  proved require @catalog.has(language)
  claim if succeeds { result == language.rules(is_ordinal).plain_slot(number) }
  claim every output: Output {
    asked = (old self).reading(output).ask(language, is_ordinal, number)
    if succeeds { @reading(output) == asked } else { not asked.is_writable() }
  }

  rules = language.rules(is_ordinal)
  if rules.steps_for(number) == 0 { return rules.slot_of(number) }
  @slot_by_long_rules(language, is_ordinal, number)
}

fn Machine.slot_by_long_rules(
  edit self,
  language: Language,
  is_ordinal: Bool,
  number: Number,
) -> Size {
  proved require @catalog.has(language), language.rules(is_ordinal).steps_for(number) > 0
  claim if succeeds { result == language.rules(is_ordinal).plain_slot(number) }
  claim every output: Output {
    asked = (old self).reading(output).ask(language, is_ordinal, number)
    if succeeds { @reading(output) == asked } else { not asked.is_writable() }
  }

  question = Question { language: language.id, is_ordinal, number }
  if @memory is some(memory) and memory.questions[..memory.size].find(question) is some(at) {
    return memory.slots[at]
  }

  rules = language.rules(is_ordinal)
  @count_steps(rules.steps_for(number))
  slot = rules.slot_of(number)
  if edit @memory is some(memory) {
    at = min(memory.size, max_remembered - 1)
    memory.questions[at] = question
    memory.slots[at] = u8(slot)
    memory.size = at + 1
  } else {
    @memory = Memory {
      size: 1,
      questions: [question; max_remembered],
      slots: [u8(slot); max_remembered],
    }
  }

  slot
}
