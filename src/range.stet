// How far a list's length may be from that of the wanted order.

import ./limits { Limit }

// A limit that's none doesn't apply.
pub data Range {
  over: Limit? = none,   // How many rows longer than the wanted order the list may be.
  under: Limit? = none,  // How many rows shorter it may be.
}

pub fn Range.is_fixed(self) -> Bool { @over == 0 and @under == 0 }

// The least and the greatest surplus that a step may end with, if it starts with this one. A
// surplus is how many rows longer than the wanted order the list is, so it's negative for a shorter
// list.
pub fn Range.stretched_to(self, start: Int) -> (Int, Int) {
  least = if @under is some(under) { min(-under, start) } else { Int.min_value() }
  most = if @over is some(over) { max(over, start) } else { Int.max_value() }
  (least, most)
}

pub fn Range.is_too_short(self, surplus: Int) -> Bool { @under is some(under) and surplus < -under }
