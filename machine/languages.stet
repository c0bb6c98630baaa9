// What the machine needs to know of each language, worked out once as a block is loaded.

must only panic explicitly

import ../block/layout { Block, Section }
import ../block/number_styles { Style }
import ../block/opcodes { Slot }
import ../block/packed { Damaged, Reader, Table }
import ../block/category_rules { RuleKind, RuleSet }

pub data Language {
  id: Size,
  // These are its rows of the block's tables, and so are indexed by id.
  messages: Table,
  terms: Table,
  // Empty if the block has no table of them.
  tally_distances: List<u16>,
  // Where its jump tables have each case and gender, by feature operand.
  case_slots: List<Slot>,
  gender_slots: List<Slot>,
  // Languages with the same rules share them.
  plurals: Frozen<RuleSet>,
  ordinals: Frozen<RuleSet>,
  style: Frozen<Style>?,
  has_dotted_i: Bool,
}

pub inline fn Language.rules(self, kind: RuleKind) -> read RuleSet {
  if kind is :plural { @plurals } else { @ordinals }
}

// Rules beyond this many bytes get no table for large counts, which only makes those slower. Real
// languages' rules take about 300 bytes, and there are only some dozens that differ.
const max_tabulated_size = 65_536

// Takes time and memory in proportion to the block's size, whatever it holds.
pub fn read_all(block: Block) -> List<Language> fails Damaged {
  block.check_names(:language_names)

  // These are apart, so that ordinal rules never cost plural rules their tables.
  var plural_sets = RuleSets {}, ordinal_sets = RuleSets {}
  ordinal_sets.known[0] = Frozen.of(RuleSet.empty())
  List.filled_by(block.count(:language_names), id => Language {
    id,
    messages: block.row(:message_code, id, :message_names),
    terms: block.row(:term_code, id, :term_names),
    tally_distances: tally_distances(block, id),
    case_slots: slots(block.bytes, block.row(:case_slots, id, :case_names)),
    gender_slots: slots(block.bytes, block.row(:gender_slots, id, :gender_names)),
    plurals: plural_sets.find(block.bytes, block.item(:plural_rules, id)),
    ordinals: ordinal_sets.find(block.bytes, optional_item(block, :ordinal_rules, id)),
    style: style(block, id),
    has_dotted_i: optional_item(block, :dotted_i, id) != 0,
  })
}

// Returns 0, which means none, if the block is too early to have the table.
fn optional_item(block: Block, section: Section, language: Size) -> Size fails Damaged {
  if block.count(section) == 0 { 0 } else { block.item(section, language) }
}

fn style(block: Block, language: Size) -> Frozen<Style>? fails Damaged {
  at = optional_item(block, :styles, language)
  if at == 0 { none } else { Frozen.of(Style.read(Reader { bytes: block.bytes, at })) }
}

// The rules of one kind that have been read so far, by their positions, and their size in all.
type RuleSets { known: Map<Size, Frozen<RuleSet>> = Map(), size: Size = 0 }

fn RuleSets.find(edit self, bytes: [u8], start: Size) -> Frozen<RuleSet> fails Damaged {
  if @known.get(start) is some(known) { return known }
  var code = Reader { bytes, at: start }
  var rules = RuleSet.read(edit code)

  // Only rules that overlap can add up to more than the block, and the compiler never writes those.
  size = @size + (code.at - start)
  if size > bytes.size { fail Damaged {} }
  @size = size
  if size <= max_tabulated_size { rules.tabulate() }
  shared = Frozen.of(rules)
  @known[start] = shared
  shared
}

fn tally_distances(block: Block, language: Size) -> List<u16> fails Damaged {
  if block.count(:tallies) == 0 { return [] }
  row = block.row(:tallies, language, :term_names)
  List.filled_by(row.size, id => u16.of(row.get(block.bytes, id)) else fail Damaged {})
}

fn slots(bytes: [u8], row: Table) -> List<Slot> fails Damaged {
  var found: List<Slot> = [opcodes.no_feature_slot]
  for id in 0..row.size {
    found.push(Slot.of(opcodes.first_declared_slot - 1 + row.get(bytes, id)) else fail Damaged {})
  }

  found
}
