// The holes of one range of sizes, in order of size and then of start, so that the best fit is the
// first that fits.

import sorted { SortedMap }
import ./layout { Layout }
import ./packing { Packing }
import ./plans { Span }
import ./rack { Rack }

// A hole is packed into one number and kept in `rack`. It goes in `others` if the rack turns it
// away, or if this bin's holes take too many bits to pack.
internal type Bin {
  pub readonly packing: Packing,
  can_pack: Bool,
  rack: Rack,
  others: SortedMap<(Size, Size), ()> = SortedMap.new(),
}
  claim @others.is_valid()

pub spec fn Bin.covers(self, hole: Span) -> Bool { @packing.covers(hole.size(), hole.start) }

spec fn Bin.is_in_rack(self, size: Int, start: Int) -> Bool {
  @rack.has(@packing.number_of(size, start))
}

pub spec fn Bin.has(self, hole: Span) -> Bool {
  opaque
  @covers(hole) and (@is_in_rack(hole.size(), hole.start) or @others.has((hole.size(), hole.start)))
}

// Each entry stands for a hole, and no hole has two.
pub spec fn Bin.is_valid(self) -> Bool {
  opaque
  (every number: Int {
    if @rack.has(number) { @can_pack and @packing.is_number(number) }
  })
    and every key: (Size, Size) {
      if @others.has(key) {
        @packing.covers(key.0, key.1) and not @is_in_rack(key.0, key.1)
      }
    }
}

// Whether this can be the bin with this key: it can take any hole of its sizes and answer any
// search, and has no hole of another bin's.
pub spec fn Bin.is_for(self, layout: Layout, key: Size) -> Bool {
  @is_valid()
    and @packing.suits(layout)
    and (every size: Size {
      if size >= layout.alignment and layout.bin_of(size) == key { @packing.smallest <= size }
    })
    and every hole: Span {
      if @has(hole) { layout.bin_of(hole.size()) == key }
    }
}

// Returns an empty bin for the holes from `smallest`, which is a power of two, up to twice that.
pub fn Bin.new(layout: Layout, smallest: Size) -> Bin {
  claim result.is_valid() and result.packing == Packing(layout, smallest)
  claim every hole: Span { not result.has(hole) }

  packing = Packing(layout, smallest)
  can_pack = packing.bits() <= rack.max_bits
  Bin { packing, can_pack, rack: Rack(if can_pack { packing.bits() } else { 0 }) }
}

pub spec fn is_as_good(hole: Span, other: Span) -> Bool {
  hole.size() < other.size() or (hole.size() == other.size() and hole.start <= other.start)
}

// Returns the smallest hole that has at least `size` bytes, and the lowest of those that tie.
pub inline fn Bin.best_fit(self, size: Size) -> Span? {
  spec can_tell = @is_valid() and (size <= @packing.smallest or @packing.covers(size, 0))
  claim if can_tell and result is some(best) { @has(best) and best.size() >= size }
  claim every hole: Span {
    if can_tell and @has(hole) and hole.size() >= size {
      result is some(best) and is_as_good(best, hole)
    }
  }

  var best: Span? = none
  if @can_pack
      and @rack.first_from(@packing.pack(max(size, @packing.smallest), 0)) is some(number) {
    best = @packing.unpack(number)
  }

  if @others.is_empty() { best } else { @best_with_others((size, 0), best) }
}

// Returns the next best hole after one that's here.
pub fn Bin.next_after(self, hole: Span) -> Span? {
  var next: Span? = none
  if @can_pack and @rack.first_from(@packing.pack(hole.size(), hole.start) + 1) is some(number) {
    next = @packing.unpack(number)
  }

  @best_with_others((hole.size(), hole.end), next)
}

// `floor` is the least size and start that will do.
fn Bin.best_with_others(self, floor: (Size, Size), rival: Span?) -> Span? {
  entry = @others.iter().at_least(floor).first() else return rival
  (hole_size, start) = entry.key
  if rival is some(hole) and (hole.size(), hole.start) < (hole_size, start) { return rival }
  Span { start, end: start + hole_size }
}

// The hole mustn't be here already. That panics if it's in the rack, or if it's among the others
// and would go there again. Searching the others at every call would take 8% more time.
pub inline fn Bin.add(edit self, hole: Span) {
  spec was = old self
  spec is_new = was.is_valid() and was.covers(hole) and not was.has(hole)
  claim @packing == was.packing
  claim if is_new { @is_valid() }
  claim every other: Span {
    if is_new { @has(other) == (was.has(other) or other == hole) }
  }

  if not (@can_pack and @rack.add(@packing.pack(hole.size(), hole.start))) { @add_other(hole) }
}

fn Bin.add_other(edit self, hole: Span) {
  if @others.put((hole.size(), hole.start), ()) is not none { panic("a hole is listed only once") }
}

// Returns false if the hole isn't here, with just that start and size.
pub inline fn Bin.remove(edit self, hole: Span) -> Bool {
  spec was = old self
  spec can_tell = was.is_valid() and was.covers(hole)
  claim @packing == was.packing
  claim if can_tell { @is_valid() and result == was.has(hole) }
  claim every other: Span {
    if can_tell { @has(other) == (was.has(other) and other != hole) }
  }

  (@can_pack and @rack.remove(@packing.pack(hole.size(), hole.start))) or @remove_other(hole)
}

fn Bin.remove_other(edit self, hole: Span) -> Bool {
  @others.remove((hole.size(), hole.start)) is not none
}

// Only tests use this, directly or through `Shard.list_holes`.
pub fn Bin.list(self) -> List<Span> {
  others = @others.keys().map(((size, start)) => Span { start, end: start + size })
  (@rack.list().map(number => @packing.unpack(number)) + others).sorted_by(
    hole => (hole.size(), hole.start)
  )
}
