// What the machine needs to know of each language, worked out once as a block is loaded.

must only panic explicitly

import ../block/layout { Block }
import ../block/opcodes
import ../block/packed { Damaged, Reader, Table }
import ../block/plural_rules { Plurals }

// A block can't have more features than it has bytes.
pub type Slot = Int where 0 <= it <= 1 << 48

pub data Language {
  id: Size,
  // These are its rows of the block's tables, and so are indexed by id.
  messages: Table,
  terms: Table,
  // Where its jump tables have each case and gender, by feature operand.
  case_slots: List<Slot>,
  gender_slots: List<Slot>,
  plurals: Plurals,
}

pub fn read_all(block: Block) -> List<Language> fails Damaged {
  List.filled_by(block.count(:language_names), id => Language {
    id,
    messages: block.row(:message_code, id, :message_names),
    terms: block.row(:term_code, id, :term_names),
    case_slots: slots(block.bytes, block.row(:case_slots, id, :case_names)),
    gender_slots: slots(block.bytes, block.row(:gender_slots, id, :gender_names)),
    plurals: plurals_at(block, block.item(:plural_rules, id)),
  })
}

fn plurals_at(block: Block, start: Size) -> Plurals fails Damaged {
  var code = Reader { bytes: block.bytes, at: start }
  var plurals = Plurals.read(edit code)
  plurals.tabulate()
  plurals
}

fn slots(bytes: [u8], row: Table) -> List<Slot> fails Damaged {
  var found: List<Slot> = [opcodes.no_feature_slot]
  for id in 0..row.size {
    found.push(Slot.of(opcodes.first_declared_slot - 1 + row.get(bytes, id)) else fail Damaged {})
  }

  found
}
