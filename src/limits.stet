// How much a caller lets happen in one step.

pub type Limit = Int where it >= 0

// A limit of 0 stops that kind of progress.
pub data Limits {
  moves: Limit,    // How many others any one item may move past, up or down.
  changes: Limit,  // How many items may arrive and leave, counted together.
}
