// Helpers for the scripts in test/, which can't import a .tests file. The .tests files use these
// too.

import holes { Contention }

pub fn check(is_true: Bool, rule: Str) {
  if not is_true { panic("broken: {rule}") }
}

// How often work was done again, for any reason.
pub fn retries_in(counts: Contention) -> Int {
  counts.holes_lost + counts.holes_missed + counts.neighbors_changed
}
