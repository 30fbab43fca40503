// How far a list's length may be from that of the wanted order.

import ./stepping { Limit }

// A limit that's none doesn't apply.
pub data Range {
  over: Limit? = none,   // How many rows longer than the wanted order the list may be.
  under: Limit? = none,  // How many rows shorter it may be.
}

pub fn Range.is_fixed(self) -> Bool { @over == 0 and @under == 0 }

// Whether a step may take the list from one surplus to another. A surplus is how many rows longer
// than the wanted order the list is, so it's negative for a list that's shorter. One that starts
// outside the range may stay there, but can't go further out.
pub fn Range.allows(self, from: Int, to: Int) -> Bool {
  is_too_long = to > from and @over is some(over) and to > over
  is_too_short = to < from and @under is some(under) and to < -under
  not is_too_long and not is_too_short
}
