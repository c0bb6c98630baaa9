// Fills each language's gaps with the routines of its fallbacks.

// A language's *chain* is its own id, and then its fallback's chain if it has one.
spec fn are_chains(chains: [List<Size>]) -> Bool {
  every language, chain in chains {
    chain.size > 0
      and chain[0] == language
      and (every lender in chain { lender < chains.size })
      and (chain.size == 1 or chain[1..] == chains[chain[1]])
  }
}

// The routine of the first language in the chain that has one, or 0.
spec fn nearest(cells: [u64], columns: Int, chain: [Size], id: Int) -> u64 {
  first = chain.first() else return 0
  own = cells.get(first * columns + id) else 0
  if own != 0 { own } else { nearest(cells, columns, chain[1..], id) }
}

// `cells` has a row for each language, with the position of each of its own routines, or 0.
pub fn with_fallbacks(take cells: List<u64>, columns: Size, chains: [List<Size>]) -> List<u64> {
  require cells.size == chains.size * columns
  claim result.size == (old cells).size
  claim if are_chains(chains) {
    every language, chain in chains {
      every id in 0..columns {
        result[language * columns + id] == nearest(old cells, columns, chain, id)
      }
    }
  }

  var filled = cells
  for language, chain in chains {
    for id in 0..columns {
      // The cells before this one are final, and the rest are as they were.
      invariant if are_chains(chains) {
        is_filled_before(filled, old cells, columns, chains, language, id)
      }

      spec before = filled
      found = first_routine(filled, columns, chain, id)
      filled[language * columns + id] = found
      proof if are_chains(chains) {
        filled_rows_agree(before, old cells, columns, chains, language, id, language)
      }
    }
  }

  filled
}

inline fn first_routine(cells: [u64], columns: Size, chain: [Size], id: Size) -> u64 {
  claim result == nearest(cells, columns, chain, id)

  for lender in chain {
    routine = cells[lender * columns + id]
    if routine != 0 { return routine }
  }

  0
}

spec fn is_filled_before(
  filled: [u64],
  own: [u64],
  columns: Int,
  chains: [List<Size>],
  row: Int,
  column: Int,
) -> Bool {
  filled.size == own.size and every language, chain in chains {
    every id in 0..columns {
      at = language * columns + id
      is_done = language < row or (language == row and id < column)
      (filled.get(at) else 0)
        == if is_done { nearest(own, columns, chain, id) } else { own.get(at) else 0 }
    }
  }
}

// A row that's been filled already gives what the rest of its chain would.
proof fn filled_rows_agree(
  filled: [u64],
  own: [u64],
  columns: Int,
  chains: [List<Size>],
  row: Int,
  id: Int,
  language: Int,
) {
  require are_chains(chains), is_filled_before(filled, own, columns, chains, row, id)
  require 0 <= language < chains.size, 0 <= id < columns
  decreases chains[language].size
  claim nearest(filled, columns, chains[language], id)
    == nearest(own, columns, chains[language], id)

  if chains[language].size > 1 {
    filled_rows_agree(filled, own, columns, chains, row, id, chains[language][1])
  }
}
