// An allocation, a free or a shrink, as a series of steps. A swap's steps are in swaps.stet.
//
// A step takes all of its locks at once, and lets go of them all before it ends. A call first looks
// around, one lock at a time, and makes a plan. Its last step locks what the plan touches, checks
// that the plan still holds, and makes the whole change. If it doesn't hold, the call starts again.
// So between steps the heap is always whole, and no hole is ever missing from its bin.

import ./holes { Contention, Heap, Refusal }
import ./identity { Identity }
import ./layout { Layout }
import ./plans { Merge, Shrink, Span, Split }

// What a call does next.
internal type Stage =
  | search(Search)
  | search_all(Size)
  | split(Split)
  | read_start(Size)
  | read_end(Merge)
  | merge(Merge)
  | read_to_shrink(ShrinkRequest)
  | read_end_to_shrink(Shrink)
  | shrink(Shrink)
  | done(Answer)

// How an allocation, a free or a shrink ends. An Outcome can hold a swap's list, and having one in
// a Stage would make these calls 4% slower.
internal type Answer = allocated(Size) | freed | shrunk | refused(Refusal)

pub fn Answer.outcome(self) -> holes.Outcome {
  match self {
    :allocated(offset) => :allocated(offset)
    :freed => :freed
    :shrunk => :shrunk
    :refused(refusal) => :refused(refusal)
  }
}

// A search for `size` bytes, which has got as far as the bin with this key.
internal data Search { size: Size, bin: Size }

// A shrink that has yet to read its block's tags, and make a `Shrink` plan from them. It asks to
// leave the block at `start` with `size` bytes. That's rounded up, unless it's larger than the
// region.
internal data ShrinkRequest { start: Size, size: Int } where size >= 1

pub fn start_allocation(layout: Layout, size: Int) -> Stage {
  if size < 1 { return :done(:refused(:bad_size)) }
  if size > layout.capacity { return :done(:refused(:no_room)) }
  start_search(layout, layout.block_size(size))
}

pub fn start_free(layout: Layout, offset: Int) -> Stage {
  if 0 <= offset < layout.capacity { :read_start(offset) } else { :done(:refused(:not_allocated)) }
}

// A size that's too large for any block isn't refused yet, since a wrong offset comes first.
pub fn start_shrink(layout: Layout, offset: Int, size: Int) -> Stage {
  if size < 1 { return :done(:refused(:bad_size)) }
  if not 0 <= offset < layout.capacity { return :done(:refused(:not_allocated)) }
  rounded = if size > layout.capacity { size } else { layout.block_size(size) }
  :read_to_shrink(ShrinkRequest { start: offset, size: rounded })
}

// Takes one step, and returns the stage that follows.
pub fn advance(home: Identity, stage: Stage, edit contention: Contention) -> Stage {
  require stage is not :done(_)

  // Losing a race never gets a request refused.
  claim if result is :done(:refused(:no_room)) { stage is :search_all(_) }

  layout = home.layout
  match stage {
    :search(search) => search_bin(home, search)
    :search_all(size) => search_all(home, size, edit contention)
    :split(split) => {
      if commit_split(layout, split) { return :done(:allocated(split.hole.start)) }
      contention.holes_lost += 1
      start_search(layout, split.block().size())
    }
    :read_start(start) => match Heap.plan_merge(layout.zone_of(start), home, start) {
      none => :done(:refused(:not_allocated))
      some(merge) => if crosses_zones(layout, merge.block) {
        :read_end(merge)
      } else {
        :merge(merge)
      }
    }
    :read_end(merge) => :merge(Heap.extend(layout.zone_of(merge.block.end), merge))
    :merge(merge) => {
      if commit_merge(home, merge) { return :done(:freed) }
      contention.neighbors_changed += 1
      :read_start(merge.block.start)
    }
    :read_to_shrink(request) => plan_shrink(home, request)
    :read_end_to_shrink(shrink) => :shrink(extend_shrink(layout, shrink))
    :shrink(shrink) => {
      if commit_shrink(home, shrink) { return :done(:shrunk) }
      contention.neighbors_changed += 1
      :read_to_shrink(ShrinkRequest { start: shrink.block.start, size: shrink.kept().size() })
    }
    :done(_) => panic("a call that's done has no next step")
  }
}

// Returns the keys of the locks that `advance` takes at this stage, in order. No claim can speak of
// an `atomic` block's keys, so test/locks.stet compares these with the locks that it really takes.
pub fn locks_for(layout: Layout, stage: Stage) -> List<Size> {
  match stage {
    :search(search) => [search.bin]
    :search_all(size) => bins_that_could_fit(layout, size)
    :split(split) => copy split.locks(layout).keys()
    :read_start(start) => [layout.zone_of(start)]
    :read_end(merge) => [layout.zone_of(merge.block.end)]
    :merge(merge) => copy merge.locks(layout).keys()
    :read_to_shrink(request) => [layout.zone_of(request.start)]
    :read_end_to_shrink(shrink) => [layout.zone_of(shrink.block.end)]
    :shrink(shrink) => copy shrink.locks(layout).keys()
    :done(_) => []
  }
}

fn start_search(layout: Layout, size: Size) -> Stage {
  :search(Search { size, bin: layout.bin_of(size) })
}

fn search_bin(home: Identity, search: Search) -> Stage {
  if Heap.best_fit(search.bin, home, search.size) is some(hole) {
    :split(Split(hole, search.size))
  } else if search.bin < home.layout.last_bin() {
    :search(Search { ..search, bin: search.bin + 1 })
  } else {
    :search_all(search.size)
  }
}

inline fn search_all(home: Identity, size: Size, edit contention: Contention) -> Stage {
  hole = search_all_bins(home, size) else return :done(:refused(:no_room))
  contention.holes_missed += 1
  :split(Split(hole, size))
}

// A search of one bin at a time misses a hole that moves to a bin that it has passed. So before a
// request is refused, all the bins that could serve it are searched while none can change.
//
// A `simd` function isn't inlined, which keeps this rare path from crowding the common ones.
simd fn search_all_bins(home: Identity, size: Size) -> Span? {
  keys = bins_that_could_fit(home.layout, size)
  atomic Heap[..keys] {
    for key in keys {
      if Heap.best_fit(key, home, size) is some(hole) { return hole }
    }
  }

  none
}

fn bins_that_could_fit(layout: Layout, size: Size) -> List<Size> {
  claim every i in 1..result.size { result[i - 1] < result[i] }
  claim every hole_size: Size {
    if size <= hole_size <= layout.capacity { result.has(layout.bin_of(hole_size)) }
  }

  first = layout.bin_of(size)
  List.filled_by(layout.last_bin() + 1 - first, i => first + i)
}

// Whether a span's two ends are in different zones.
pub inline fn crosses_zones(layout: Layout, span: Span) -> Bool {
  layout.zone_of(span.start) != layout.zone_of(span.end)
}

// Returns the merge that would free the block at `start`, or none if no block that's in use starts
// there. The caller holds the zones at both ends of whatever block that is. A call that's still
// looking around holds one lock at a time, so it takes a step for each end instead.
pub inline fn read_block_at(home: Identity, start: Size) -> Merge? {
  found = try Heap.plan_merge(home.layout.zone_of(start), home, start)
  read_far_end(home.layout, found.block, found)
}

// Does the same for a step that checks its plan, and so holds only the zones at the ends of the
// block that it planned for. No other zone is read, even if the block that now starts there ends
// elsewhere. The hole above such a block may be left out, but the plan has failed by then.
pub inline fn read_planned_block(home: Identity, planned: Span) -> Merge? {
  found = try Heap.plan_merge(home.layout.zone_of(planned.start), home, planned.start)
  read_far_end(home.layout, planned, found)
}

// Completes a merge from the zone where `block` ends, unless that's the one that it came from.
// allow(slow-guard): each call's key is looked for among those held, which are 121 at most.
inline fn read_far_end(layout: Layout, block: Span, merge: Merge) -> Merge {
  if crosses_zones(layout, block) { Heap.extend(layout.zone_of(block.end), merge) } else { merge }
}

// Returns false, and changes nothing, if the hole is no longer there.
//
// Nearly every split or merge is inside one zone. It then names its locks, which is quicker than
// making a list of them. So this has a copy of `make_split` for one zone.
inline fn commit_split(layout: Layout, split: Split) -> Bool {
  if crosses_zones(layout, split.hole) { return split_across_zones(layout, split) }
  (zone, rest_bin, bin) = split.locks_in_zone(layout)
  rest = split.rest()
  atomic Heap[zone, rest_bin, bin] {
    // A hole's entry and its tags only change together, so the entry vouches for the tags.
    if not Heap.remove_hole(bin, split.hole) { return false }
    if not rest.is_empty() { Heap.add_hole(rest_bin, rest) }
    Heap.split(zone, split)
  }

  true
}

fn split_across_zones(layout: Layout, split: Split) -> Bool {
  locks = split.locks(layout)
  rest = split.rest()

  // These are for the proof in locked.stet, that each call below is to a shard that's locked.
  prove [split.hole.start, split.cut, split.hole.end].all(
    edge => locks.keys().has(layout.zone_of(edge))
  )
  prove locks.keys().has(layout.bin_of(split.hole.size()))
  prove rest.is_empty() or locks.keys().has(layout.bin_of(rest.size()))
  atomic Heap[..locks.keys()] { make_split(layout, split) }
}

// The caller holds the split's locks. Returns false, and changes nothing, if the hole is gone.
// For speed, `commit_split` has a copy of this for a split that's inside one zone.
// allow(slow-guard): each call's key is looked for among those held, which are 121 at most.
pub inline fn make_split(layout: Layout, split: Split) -> Bool {
  rest = split.rest()
  if not Heap.remove_hole(layout.bin_of(split.hole.size()), split.hole) { return false }
  if not rest.is_empty() { Heap.add_hole(layout.bin_of(rest.size()), rest) }
  split_tags(layout, split)
  true
}

// Has each zone at a split's edges make its part of it, once. The caller holds those zones.
// allow(slow-guard): each call's key is looked for among those held, which are 121 at most.
inline fn split_tags(layout: Layout, split: Split) {
  Heap.split(layout.zone_of(split.hole.start), split)
  if crosses_zones(layout, split.block()) { Heap.split(layout.zone_of(split.cut), split) }
  if crosses_zones(layout, split.rest()) { Heap.split(layout.zone_of(split.hole.end), split) }
}

// Returns false, and changes nothing, if the tags at the block's ends now call for another plan.
// For the same gain in speed as `commit_split`, this has a copy of `make_merge` for one zone.
inline fn commit_merge(home: Identity, merge: Merge) -> Bool {
  if crosses_zones(home.layout, merge.hole) { return merge_across_zones(home, merge) }
  (zone, smaller_bin, larger_bin, bin) = merge.locks_in_zone(home.layout)
  (smaller, larger) = merge.neighbors()
  if larger.is_empty() {
    atomic Heap[zone, bin] {
      if not Heap.check_and_merge(zone, merge) { return false }
      Heap.add_hole(bin, merge.hole)
    }
  } else if smaller.is_empty() {
    atomic Heap[zone, larger_bin, bin] {
      if not Heap.check_and_merge(zone, merge) { return false }
      absorb(larger_bin, larger)
      Heap.add_hole(bin, merge.hole)
    }
  } else {
    atomic Heap[zone, smaller_bin, larger_bin, bin] {
      if not Heap.check_and_merge(zone, merge) { return false }
      absorb(smaller_bin, smaller)
      absorb(larger_bin, larger)
      Heap.add_hole(bin, merge.hole)
    }
  }

  true
}

fn merge_across_zones(home: Identity, merge: Merge) -> Bool {
  layout = home.layout
  locks = merge.locks(layout)
  (below, block, above) = (merge.below(), merge.block, merge.above())

  // These are for the proof in locked.stet too.
  prove [below.start, block.start, block.end, above.end].all(
    edge => locks.keys().has(layout.zone_of(edge))
  )
  prove [below, above, merge.hole].all(
    hole => hole.is_empty() or locks.keys().has(layout.bin_of(hole.size()))
  )
  atomic Heap[..locks.keys()] {
    if read_planned_block(home, block) != merge { return false }
    make_merge(layout, merge)
  }

  true
}

// The caller holds the merge's locks, and has seen that the tags call for it.
// For speed, `commit_merge` has a copy of this for a merge that's inside one zone.
// allow(slow-guard): each call's key is looked for among those held, which are 121 at most.
pub inline fn make_merge(layout: Layout, merge: Merge) {
  (below, block, above) = (merge.below(), merge.block, merge.above())
  if not below.is_empty() { absorb(layout.bin_of(below.size()), below) }
  if not above.is_empty() { absorb(layout.bin_of(above.size()), above) }
  Heap.add_hole(layout.bin_of(merge.hole.size()), merge.hole)
  Heap.merge(layout.zone_of(below.start), merge)
  if crosses_zones(layout, below) { Heap.merge(layout.zone_of(below.end), merge) }
  if crosses_zones(layout, block) { Heap.merge(layout.zone_of(block.end), merge) }
  if crosses_zones(layout, above) { Heap.merge(layout.zone_of(above.end), merge) }
}

// allow(slow-guard): each call's key is looked for among those held, which are 121 at most.
inline fn absorb(bin: Size, neighbor: Span) {
  if not Heap.remove_hole(bin, neighbor) { hole_is_missing() }
}

fn hole_is_missing() -> never { panic("a block that's tagged as free is in its bin") }

// A shrink reads the tags that a free would, but has no use for the hole below its block.
//
// This is `simd` so that it isn't inlined, which would cost the other calls up to 1%.
simd fn plan_shrink(home: Identity, request: ShrinkRequest) -> Stage {
  Merge { block, hole } = Heap.plan_merge(home.layout.zone_of(request.start), home, request.start)
    else return :done(:refused(:not_allocated))
  if request.size > block.size() { return :done(:refused(:too_large)) }
  if request.size == block.size() { return :done(:shrunk) }
  shrink = Shrink { block, hole: Span { start: block.start + request.size, end: hole.end } }
  if crosses_zones(home.layout, block) { :read_end_to_shrink(shrink) } else { :shrink(shrink) }
}

// Adds to a plan the hole that follows its block, which ends in another zone.
inline fn extend_shrink(layout: Layout, shrink: Shrink) -> Shrink {
  merge = Heap.extend(layout.zone_of(shrink.block.end), shrink.merge())
  Shrink { ..shrink, hole: merge.hole }
}

// Returns false, and changes nothing, if the block or the hole above it isn't as planned.
fn commit_shrink(home: Identity, shrink: Shrink) -> Bool {
  layout = home.layout
  locks = shrink.locks(layout)
  (block, split, merge) = (shrink.block, shrink.split(), shrink.merge())

  // These are for the proof in locked.stet too.
  prove [block.start, split.cut, block.end, shrink.hole.end].all(
    edge => locks.keys().has(layout.zone_of(edge))
  )
  prove [merge.above(), merge.hole].all(
    hole => hole.is_empty() or locks.keys().has(layout.bin_of(hole.size()))
  )
  atomic Heap[..locks.keys()] {
    current = read_planned_block(home, block) else return false
    if current.block != block or current.above() != merge.above() { return false }

    // The bytes that are kept are tagged as in use throughout.
    split_tags(layout, split)
    make_merge(layout, merge)
  }

  true
}
