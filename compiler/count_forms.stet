// Decides which form each slot of a choice by count leads to.

import ../block/numbers { Number }
import ../block/opcodes { count_slot, plural_mark }
import ../block/plural_rules { Category, Rule, category_by }
import ./assembler { Assembler, Choice }

// Exact counts from 0 up to this have slots in the jump table, and the rest have to be searched
// for.
pub const direct_count_limit = 16

pub type DirectSize = Int where 0 <= it <= direct_count_limit

// The entry for each form that the translator gave.
pub data CountForms {
  // Only the exact counts below this have forms here.
  direct_size: DirectSize,
  exact: [u64?; direct_count_limit] = [none; direct_count_limit],
  plural: [u64?; Category.all.size] = [none; Category.all.size],
  otherwise: u64 = 0,
}

// An exact form beats a category's, which beats the default. That's marked, unless it's for
// `other`.
spec fn CountForms.winner(self, rules: [Rule], count: Int) -> u64 {
  if 0 <= count < @direct_size and @exact[count] is some(entry) { return entry }
  @category_winner(category_by(rules, Number(count)))
}

spec fn CountForms.category_winner(self, category: Category) -> u64 {
  if @plural[Int(category)] is some(entry) { return entry }
  if category is :other { @otherwise } else { @otherwise | plural_mark }
}

// Fills the choice's jump table. `categories` and `plural_code` are what `rules` compile to.
pub fn CountForms.write(
  self,
  edit out: Assembler,
  choice: Choice,
  categories: [Category],
  plural_code: [u8],
) {
  require choice.slot_count == @direct_size + categories.size, @has_distinct_exact_forms()

  // Whatever the count, the slot that the machine takes has the form that should win.
  claim every rules: List<Rule> {
    every count: Int {
      every plural_slot, category in categories {
        is_right = category == category_by(rules, Number(count))
          and (not 0 <= count < @direct_size or plural_code.get(count) == plural_slot)
        if is_right and not out.is_too_long {
          out.entry(choice, count_slot(@direct_size, count, plural_slot)) == @winner(rules, count)
        }
      }
    }
  }

  // A decimal takes its value's slot if that's unlike the slot of the value's own category, which
  // is just when the value has an exact form.
  claim out.is_too_long or every count in 0..@direct_size {
    if plural_code.get(count) is some(plural_slot) and plural_slot < categories.size {
      own = out.entry(choice, count)
      @exact[count]
        == if own != out.entry(choice, @direct_size + plural_slot) { some(own) } else { none }
    }
  }

  // Otherwise it takes its category's slot.
  claim out.is_too_long or every plural_slot, category in categories {
    out.entry(choice, @direct_size + plural_slot) == @category_winner(category)
  }

  for slot in 0..choice.slot_count {
    invariant out.is_too_long or every done in 0..slot {
      out.entry(choice, done) == @entry(done, categories, plural_code)
    }

    out.set_entry(choice, slot, @entry(slot, categories, plural_code))
  }
}

fn CountForms.has_distinct_exact_forms(self) -> Bool {
  @exact[..@direct_size].all(
    exact => Category.all.all(category => exact != @category_entry(category))
  )
}

inline fn CountForms.entry(self, slot: Size, categories: [Category], plural_code: [u8]) -> u64 {
  if slot >= @direct_size { return @category_entry(categories[slot - @direct_size]) }
  @exact[slot] else @category_entry(categories[plural_code[slot]])
}

inline fn CountForms.category_entry(self, category: Category) -> u64 {
  @plural[Int(category)] else if category is :other { @otherwise } else { @otherwise | plural_mark }
}
