// Eases a list from its current order into a new one, a small step at a time, so that its readers
// don't lose their place.

pub module

import ./src/numbering

pub type Duplicate = numbering.Duplicate
