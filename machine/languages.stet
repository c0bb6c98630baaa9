// What the machine needs to know of each language, worked out once as a block is loaded.

must only panic explicitly

import ../block/layout { Block }
import ../block/opcodes
import ../block/packed { Damaged, Table }
import ../block/plural_rules { Plurals }

pub data Language {
  id: Size,
  // These are its rows of the block's tables, and so are indexed by id.
  messages: Table,
  terms: Table,
  cases: Slots,
  genders: Slots,
  plurals: Plurals,
}

pub fn read_all(block: Block) -> List<Language> fails Damaged {
  List.filled_by(block.count(:language_names), id => Language {
    id,
    messages: block.row(:message_code, id, :message_names),
    terms: block.row(:term_code, id, :term_names),
    cases: Slots(block.bytes, block.row(:case_slots, id, :case_names)),
    genders: Slots(block.bytes, block.row(:gender_slots, id, :gender_names)),
    plurals: Plurals(block.bytes, block.item(:plural_rules, id)),
  })
}

const quick_feature_count = 64

// Where a language's jump tables have each case, or each gender.
pub type Slots {
  row: Table,
  // The first few again, by feature operand, or `unknown` where the row has to be asked.
  quick: [u8; quick_feature_count],
}

const unknown: u8 = 255

fn Slots.new(bytes: [u8], row: Table) -> Slots fails Damaged {
  var quick = [unknown; quick_feature_count]
  for id in 0..min(row.size, quick_feature_count - 1) {
    quick[id + 1] = u8.of(row.get(bytes, id) - 1) else unknown
  }

  Slots { row, quick }
}

// Returns none if the language lacks the feature, or the operand names none.
pub inline fn Slots.find(self, bytes: [u8], feature: Size) -> Size? fails Damaged {
  if feature < quick_feature_count and @quick[feature] != unknown { return @quick[feature] }
  if feature == opcodes.no_feature { return none }
  Size.of(@row.get(bytes, feature - 1) - 1)
}
