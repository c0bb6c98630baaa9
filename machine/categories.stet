// Finds a number's plural or ordinal category, within the call's limit on steps.
//
// A language may have any number of rules, so going through long ones takes steps of its own. A
// call remembers what they gave, or it couldn't afford many choices in such a language.

part of parley

const max_remembered = 64

// Asks for a number's category, by the rules of the language that has this id.
data CategoryQuery { language: Size, kind: RuleKind, number: Number }

// The slots that long rules have given. Once it's full, each new one replaces the last.
data CategoryCache {
  size: CategoryCacheSize,
  queries: [CategoryQuery; max_remembered],
  slots: [u8; max_remembered],
}

spec fn CategoryCache.is_true_of(self, catalog: Catalog) -> Bool {
  every at in 0..@size {
    query = @queries[at]
    catalog.languages.get(query.language) is some(language)
      and @slots[at] == language.rules(query.kind).plain_slot(query.number)
  }
}

type CategoryCacheSize = Int where 0 <= it <= max_remembered

inline fn Machine.category_slot(
  edit self,
  language: Language,
  kind: RuleKind,
  number: Number,
) -> Size {
  proved require @catalog.has(language)
  claim if succeeds { result == language.rules(kind).plain_slot(number) }
  claim every output: Output {
    asked = (old self).reading(output).ask(language, kind, number)
    if succeeds { @reading(output) == asked } else { not asked.is_writable() }
  }

  rules = language.rules(kind)
  if rules.steps_for(number) == 0 { return rules.slot_of(number) }
  @slot_by_long_rules(language, kind, number)
}

fn Machine.slot_by_long_rules(
  edit self,
  language: Language,
  kind: RuleKind,
  number: Number,
) -> Size {
  proved require @catalog.has(language), language.rules(kind).steps_for(number) > 0
  claim if succeeds { result == language.rules(kind).plain_slot(number) }
  claim every output: Output {
    asked = (old self).reading(output).ask(language, kind, number)
    if succeeds { @reading(output) == asked } else { not asked.is_writable() }
  }

  query = CategoryQuery { language: language.id, kind, number }
  if @category_cache is some(cache) and cache.queries[..cache.size].find(query) is some(at) {
    return cache.slots[at]
  }

  rules = language.rules(kind)
  @count_steps(rules.steps_for(number))
  slot = rules.slot_of(number)
  if edit @category_cache is some(cache) {
    at = min(cache.size, max_remembered - 1)
    cache.queries[at] = query
    cache.slots[at] = u8(slot)
    cache.size = at + 1
  } else {
    @category_cache = CategoryCache {
      size: 1,
      queries: [query; max_remembered],
      slots: [u8(slot); max_remembered],
    }
  }

  slot
}
