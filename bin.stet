// The holes of one range of sizes, in order of size and then of start, so that the best fit is the
// first that fits.

import sorted { SortedSet }
import ./layout { Layout }
import ./plans { Span }
import ./rack { Rack }

type Shift = Int where 0 <= it <= 57

// A hole is packed into one number and kept in `rack`. It goes in `others` if the rack turns it
// away, or if this bin's holes take too many bits to pack.
internal type Bin {
  smallest: Size,
  zero_bits: Shift,
  start_bits: Shift,
  can_pack: Bool,
  rack: Rack,
  others: SortedSet<(Size, Size)> = SortedSet.new(),
}

// Returns an empty bin for the holes from `smallest`, which is a power of two, up to twice that.
pub fn Bin.new(layout: Layout, smallest: Size) -> Bin {
  // Every start and size ends with the alignment's zero bits, so those are left out.
  zero_bits = u64(layout.alignment).trailing_zeros()
  start_bits = u64((layout.capacity - 1) >> zero_bits).bit_width()
  bits = u64((smallest - 1) >> zero_bits).bit_width() + start_bits
  can_pack = bits <= rack.max_bits
  Bin { smallest, zero_bits, start_bits, can_pack, rack: Rack(if can_pack { bits } else { 0 }) }
}

// Returns the smallest hole that has at least `size` bytes, and the lowest of those that tie.
pub inline fn Bin.best_fit(self, size: Size) -> Span? {
  var best: Span? = none
  if @can_pack and @rack.first_from(@pack(max(size, @smallest), 0)) is some(number) {
    best = @unpack(number)
  }

  if @others.is_empty() { best } else { @best_with_others(size, best) }
}

fn Bin.best_with_others(self, size: Size, rival: Span?) -> Span? {
  (hole_size, start) = @others.iter().at_least((size, 0)).first() else return rival
  if rival is some(hole) and (hole.size(), hole.start) < (hole_size, start) { return rival }
  Span { start, end: start + hole_size }
}

// The hole mustn't be here already. That panics if it's in the rack, or if it's among the others
// and would go there again. Searching the others at every call would take 8% more time.
pub inline fn Bin.add(edit self, hole: Span) {
  if not (@can_pack and @rack.add(@pack(hole.size(), hole.start))) { @add_other(hole) }
}

fn Bin.add_other(edit self, hole: Span) {
  if not @others.add((hole.size(), hole.start)) { panic("a hole is listed only once") }
}

// Returns false if the hole isn't here, with just that start and size.
pub inline fn Bin.remove(edit self, hole: Span) -> Bool {
  (@can_pack and @rack.remove(@pack(hole.size(), hole.start))) or @remove_other(hole)
}

fn Bin.remove_other(edit self, hole: Span) -> Bool { @others.remove((hole.size(), hole.start)) }

pub fn Bin.list(self) -> List<Span> {
  others = @others.keys().map(((size, start)) => Span { start, end: start + size })
  (@rack.list().map(number => @unpack(number)) + others).sorted_by(
    hole => (hole.size(), hole.start)
  )
}

inline fn Bin.pack(self, size: Size, start: Size) -> Int {
  (((size - @smallest) >> @zero_bits) << @start_bits) | (start >> @zero_bits)
}

inline fn Bin.unpack(self, number: Int) -> Span {
  start = (number & ((1 << @start_bits) - 1)) << @zero_bits
  Span { start, end: start + @smallest + ((number >> @start_bits) << @zero_bits) }
}
