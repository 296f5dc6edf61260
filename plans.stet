// The three changes that a heap undergoes, as plain values, and the locks that each needs.

import ./layout { Layout }

// The addresses from `start` up to, but not including, `end`.
internal data Span { start: Size, end: Size } where start <= end

pub fn Span.size(self) -> Size { @end - @start }

pub fn Span.is_empty(self) -> Bool { @start == @end }

// Whether a heap of this layout could have this span as a block or a hole.
pub spec fn Span.suits(self, layout: Layout) -> Bool {
  @start < @end <= layout.capacity and layout.is_aligned(@start) and layout.is_aligned(@end)
}

// Gives out the part of a hole that's below `cut`.
internal data Split { hole: Span, cut: Size } where hole.start < cut <= hole.end

pub fn Split.new(hole: Span, size: Size) -> Split {
  require 1 <= size <= hole.size()

  // The block and the rest share no byte, and between them have all of the hole's and no others.
  claim result.block().start == hole.start and result.block().end == hole.start + size
  claim result.rest().start == result.block().end and result.rest().end == hole.end

  Split { hole, cut: hole.start + size }
}

pub fn Split.block(self) -> Span { Span { start: @hole.start, end: @cut } }

// What remains of the hole, which is empty after an exact fit.
pub fn Split.rest(self) -> Span { Span { start: @cut, end: @hole.end } }

pub fn Split.locks(self, layout: Layout) -> Locks {
  claim every key: Size {
    result.keys().has(key)
      == (key == layout.zone_of(@hole.start)
        or key == layout.zone_of(@cut)
        or key == layout.zone_of(@hole.end)
        or key == layout.bin_of(@hole.end - @hole.start)
        or (@cut < @hole.end and key == layout.bin_of(@hole.end - @cut)))
  }

  var locks = Locks.only(layout.zone_of(@hole.start))
  locks.add(layout.zone_of(@cut))
  locks.add(layout.zone_of(@hole.end))
  if not @rest().is_empty() { locks.add(layout.bin_of(@rest().size())) }
  locks.add(layout.bin_of(@hole.size()))
  locks
}

// Returns the same keys without a list, for a split that's inside one zone: those of the zone, the
// rest's bin and the hole's bin. After an exact fit, the last two are the same.
pub inline fn Split.locks_in_zone(self, layout: Layout) -> (Size, Size, Size) {
  proved require layout.zone_of(@hole.start) == layout.zone_of(@hole.end)
  claim result.0 < result.1 <= result.2
  claim every key: Size {
    @locks(layout).keys().has(key) == (key == result.0 or key == result.1 or key == result.2)
  }

  bin = layout.bin_of(@hole.size())
  rest_bin = if @rest().is_empty() { bin } else { layout.bin_of(@rest().size()) }
  (layout.zone_of(@hole.start), rest_bin, bin)
}

// Frees `block`, and joins it with the holes that touch it, to make `hole`.
internal data Merge { block: Span, hole: Span }
  where hole.start <= block.start < block.end <= hole.end

// The hole that's absorbed at the block's start, which is empty if there's none.
pub fn Merge.below(self) -> Span { Span { start: @hole.start, end: @block.start } }

// The hole that's absorbed at the block's end, which is empty if there's none.
pub fn Merge.above(self) -> Span { Span { start: @block.end, end: @hole.end } }

// Returns the smaller and then the larger of those two. Either side is as likely to have a hole, so
// code that asks by size has fewer branches to guess.
pub inline fn Merge.neighbors(self) -> (Span, Span) {
  if @below().size() > @above().size() { (@above(), @below()) } else { (@below(), @above()) }
}

pub fn Merge.locks(self, layout: Layout) -> Locks {
  claim every key: Size {
    result.keys().has(key)
      == (key == layout.zone_of(@hole.start)
        or key == layout.zone_of(@block.start)
        or key == layout.zone_of(@block.end)
        or key == layout.zone_of(@hole.end)
        or key == layout.bin_of(@hole.end - @hole.start)
        or (@hole.start < @block.start and key == layout.bin_of(@block.start - @hole.start))
        or (@block.end < @hole.end and key == layout.bin_of(@hole.end - @block.end)))
  }

  smaller = min(@below().size(), @above().size())
  larger = max(@below().size(), @above().size())
  var locks = Locks.only(layout.zone_of(@hole.start))
  locks.add(layout.zone_of(@block.start))
  locks.add(layout.zone_of(@block.end))
  locks.add(layout.zone_of(@hole.end))
  if smaller > 0 { locks.add(layout.bin_of(smaller)) }
  if larger > 0 { locks.add(layout.bin_of(larger)) }
  locks.add(layout.bin_of(@hole.size()))
  locks
}

// Returns the same keys without a list, for a merge that's inside one zone: those of the zone, and
// the bins of the smaller neighbor, the larger and the new hole. An empty neighbor's isn't needed.
pub inline fn Merge.locks_in_zone(self, layout: Layout) -> (Size, Size, Size, Size) {
  proved require layout.zone_of(@hole.start) == layout.zone_of(@hole.end)
  claim result.0 < result.1 <= result.2 <= result.3
  claim every key: Size {
    @locks(layout).keys().has(key)
      == (key == result.0
        or (not @neighbors().0.is_empty() and key == result.1)
        or (not @neighbors().1.is_empty() and key == result.2)
        or key == result.3)
  }

  (smaller, larger) = @neighbors()
  (
    layout.zone_of(@hole.start),
    layout.bin_of(smaller.size()),
    layout.bin_of(larger.size()),
    layout.bin_of(@hole.size()),
  )
}

// The plan for a `steps.ShrinkRequest`. It cuts `block` short where `hole` starts. That hole is the
// rest of the block, joined with any hole that follows it.
internal data Shrink { block: Span, hole: Span }
  where block.start < hole.start < block.end <= hole.end

// The bytes that stay in use.
pub fn Shrink.kept(self) -> Span { Span { start: @block.start, end: @hole.start } }

// A shrink divides its block as this split would a hole, and then frees the rest by this merge.
pub fn Shrink.split(self) -> Split { Split { hole: @block, cut: @hole.start } }

pub fn Shrink.merge(self) -> Merge { Merge { block: @split().rest(), hole: @hole } }

pub fn Shrink.locks(self, layout: Layout) -> Locks {
  claim every key: Size {
    result.keys().has(key)
      == (key == layout.zone_of(@block.start)
        or key == layout.zone_of(@hole.start)
        or key == layout.zone_of(@block.end)
        or key == layout.zone_of(@hole.end)
        or key == layout.bin_of(@hole.end - @hole.start)
        or (@block.end < @hole.end and key == layout.bin_of(@hole.end - @block.end)))
  }

  above = @merge().above()
  var locks = Locks.only(layout.zone_of(@block.start))
  locks.add(layout.zone_of(@hole.start))
  locks.add(layout.zone_of(@block.end))
  locks.add(layout.zone_of(@hole.end))
  if not above.is_empty() { locks.add(layout.bin_of(above.size())) }
  locks.add(layout.bin_of(@hole.size()))
  locks
}

// A merge needs the most: four zones and three bins.
const max_locks = 7

// The keys of the locks that a change holds.
internal type Locks { slots: [Size; max_locks], count: Size } where 1 <= count <= max_locks
  // They're always in the one fixed order, with none twice.
  claim every i in 1..@count { @slots[i - 1] < @slots[i] }

fn Locks.only(key: Size) -> Locks { Locks { slots: [key; max_locks], count: 1 } }

fn Locks.add(edit self, key: Size) {
  require @count < max_locks
  proved require key >= @slots[@count - 1]

  if key == @slots[@count - 1] { return }
  @slots[@count] = key
  @count += 1
}

pub fn Locks.keys(self) -> [Size] {
  claim every i in 1..result.size { result[i - 1] < result[i] }

  @slots[..@count]
}

pub proof fn has_aligned_size(layout: Layout, span: Span) {
  claim if span.suits(layout) {
    layout.is_aligned(span.size()) and span.size() >= layout.alignment
  }
}
