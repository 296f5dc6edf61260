// The holes of one range of sizes, in order of size and then of start, so that the best fit is the
// first that fits.

import sorted { SortedSet }
import ./layout { Layout }
import ./packing { Packing }
import ./plans { Span }
import ./rack { Rack }

// A hole is packed into one number and kept in `rack`. It goes in `others` if the rack turns it
// away, or if this bin's holes take too many bits to pack.
internal type Bin {
  pub readonly packing: Packing,
  can_pack: Bool,
  rack: Rack,
  others: SortedSet<(Size, Size)> = SortedSet.new(),
}

// Returns an empty bin for the holes from `smallest`, which is a power of two, up to twice that.
pub fn Bin.new(layout: Layout, smallest: Size) -> Bin {
  packing = Packing(layout, smallest)
  can_pack = packing.bits() <= rack.max_bits
  Bin { packing, can_pack, rack: Rack(if can_pack { packing.bits() } else { 0 }) }
}

// Returns the smallest hole that has at least `size` bytes, and the lowest of those that tie.
pub inline fn Bin.best_fit(self, size: Size) -> Span? {
  var best: Span? = none
  if @can_pack
      and @rack.first_from(@packing.pack(max(size, @packing.smallest), 0)) is some(number) {
    best = @packing.unpack(number)
  }

  if @others.is_empty() { best } else { @best_with_others(size, best) }
}

fn Bin.best_with_others(self, size: Size, rival: Span?) -> Span? {
  (hole_size, start) = @others.iter().at_least((size, 0)).first() else return rival
  if rival is some(hole) and (hole.size(), hole.start) < (hole_size, start) { return rival }
  Span { start, end: start + hole_size }
}

// The hole mustn't be here already. That panics if it's in the rack, or if it's among the others
// and would go there again. Searching the others at every call would take 8% more time.
pub inline fn Bin.add(edit self, hole: Span) {
  if not (@can_pack and @rack.add(@packing.pack(hole.size(), hole.start))) { @add_other(hole) }
}

fn Bin.add_other(edit self, hole: Span) {
  if not @others.add((hole.size(), hole.start)) { panic("a hole is listed only once") }
}

// Returns false if the hole isn't here, with just that start and size.
pub inline fn Bin.remove(edit self, hole: Span) -> Bool {
  (@can_pack and @rack.remove(@packing.pack(hole.size(), hole.start))) or @remove_other(hole)
}

fn Bin.remove_other(edit self, hole: Span) -> Bool { @others.remove((hole.size(), hole.start)) }

pub fn Bin.list(self) -> List<Span> {
  others = @others.keys().map(((size, start)) => Span { start, end: start + size })
  (@rack.list().map(number => @packing.unpack(number)) + others).sorted_by(
    hole => (hole.size(), hole.start)
  )
}
