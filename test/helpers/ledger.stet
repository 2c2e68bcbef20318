// A tree that's as deep as its list is long.

import dither { Fraction, Nested }

// Starts with an empty group, and groups everything so far with each new entry.
pub fn ledger_of(entries: [Fraction]) -> Nested {
  var ledger: Nested = :group([])
  for entry in entries { ledger = :group([ledger, :value(entry)]) }
  ledger
}
