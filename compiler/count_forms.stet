// Decides which form each slot of a choice by count or by ordinal leads to.

import ../block/numbers { Number }
import ../block/opcodes { count_slot, plural_mark }
import ../block/category_rules { Category, Rule, category_by }
import ./assembler { Assembler, Choice }
import ./rules { CompiledRules }

// Exact counts from 0 up to this have slots in the jump table, and the rest have to be searched
// for.
pub const direct_count_limit = 16

pub type DirectSize = Int where 0 <= it <= direct_count_limit

// The entry for each form that the translator gave.
pub data CountForms {
  // Only the exact counts below this have forms here.
  direct_size: DirectSize,
  exact: [u64?; direct_count_limit] = [none; direct_count_limit],
  by_category: [u64?; Category.all.size] = [none; Category.all.size],
  otherwise: u64 = 0,
}

// An exact form beats a category's, which beats the default. That's marked, unless it's for
// `other`.
spec fn CountForms.winner(self, rules: [Rule], count: Int) -> u64 {
  if 0 <= count < @direct_size and @exact[count] is some(entry) { return entry }
  @category_winner(category_by(rules, Number(count)))
}

spec fn CountForms.category_winner(self, category: Category) -> u64 {
  if @by_category[Int(category)] is some(entry) { return entry }
  if category is :other { @otherwise } else { @otherwise | plural_mark }
}

// Fills the choice's jump table. `compiled` is the language's plural or ordinal `rules`.
pub fn CountForms.write(self, edit out: Assembler, choice: Choice, compiled: CompiledRules) {
  require choice.slot_count == @direct_size + compiled.categories.size, @has_distinct_exact_forms()

  // Whatever the count, the slot that the machine takes has the form that should win.
  claim every rules: List<Rule> {
    every count: Int {
      every category_slot, category in compiled.categories {
        is_right = category == category_by(rules, Number(count))
          and (not 0 <= count < @direct_size or compiled.code.get(count) == category_slot)
        if is_right and not out.is_too_long {
          out.entry(choice, count_slot(@direct_size, count, category_slot)) == @winner(rules, count)
        }
      }
    }
  }

  // A decimal takes its value's slot if that's unlike the slot of the value's own category, which
  // is just when the value has an exact form.
  claim out.is_too_long or every count in 0..@direct_size {
    if compiled.code.get(count) is some(category_slot)
        and category_slot < compiled.categories.size {
      own = out.entry(choice, count)
      @exact[count]
        == if own != out.entry(choice, @direct_size + category_slot) { some(own) } else { none }
    }
  }

  // Otherwise it takes its category's slot.
  claim out.is_too_long or every category_slot, category in compiled.categories {
    out.entry(choice, @direct_size + category_slot) == @category_winner(category)
  }

  for slot in 0..choice.slot_count {
    invariant out.is_too_long
      or every done in 0..slot { out.entry(choice, done) == @entry(done, compiled) }

    out.set_entry(choice, slot, @entry(slot, compiled))
  }
}

fn CountForms.has_distinct_exact_forms(self) -> Bool {
  @exact[..@direct_size].all(
    exact => Category.all.all(category => exact != @category_entry(category))
  )
}

inline fn CountForms.entry(self, slot: Size, compiled: CompiledRules) -> u64 {
  if slot >= @direct_size {
    return @category_entry(compiled.categories[slot - @direct_size])
  }

  @exact[slot] else @category_entry(compiled.categories[compiled.slot_of(u8(slot))])
}

inline fn CountForms.category_entry(self, category: Category) -> u64 {
  @by_category[Int(category)]
    else if category is :other { @otherwise } else { @otherwise | plural_mark }
}
