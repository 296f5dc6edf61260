// The holes of one range of sizes.

import sorted { SortedSet }
import ./plans { Span }

// Each hole is kept as its size and then its start, so that the best fit is the first that fits.
internal type Bin { holes: SortedSet<(Size, Size)> = SortedSet.new() }

pub fn Bin.new() -> Bin { Bin {} }

// Returns the smallest hole that has at least `size` bytes, and the lowest of those that tie.
pub fn Bin.best_fit(self, size: Size) -> Span? {
  if @holes.is_empty() { return none }
  (hole_size, start) = try @holes.iter().at_least((size, 0)).first()
  Span { start, end: start + hole_size }
}

pub fn Bin.add(edit self, hole: Span) {
  if not @holes.add((hole.size(), hole.start)) { panic("a hole is listed only once") }
}

// Returns false if the hole isn't here, with just that start and size.
pub fn Bin.remove(edit self, hole: Span) -> Bool { @holes.remove((hole.size(), hole.start)) }

pub fn Bin.list(self) -> List<Span> {
  @holes.keys().map(((size, start)) => Span { start, end: start + size })
}
