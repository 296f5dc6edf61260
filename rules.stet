// Says what a sound heap is, proves that it keeps rules 1 to 3 of NOTES.md, and proves that it's
// still sound after a split, a merge or a shrink. proved.stet shows that the real steps do nothing
// else.

import ./identity { Identity }
import ./plans { Merge, Shrink, Span, Split }
import ./seams { Tag }
import ./whole { Whole }
import ./zone { after_merge, after_split, agrees_above, agrees_below }

// Whether a block that's in use has just these bytes.
pub spec fn is_block(heap: Whole, span: Span) -> Bool {
  span.start < span.end
    and heap.seam_at(span.start) is some(seam)
    and seam.above == Tag.used(span.size())
}

pub spec fn is_hole(heap: Whole, span: Span) -> Bool {
  span.start < span.end
    and heap.seam_at(span.start) is some(seam)
    and seam.above == Tag.free(span.size())
}

// The size of the block in use that starts at this address, or 0 if there's none.
pub spec fn size_at(heap: Whole, address: Int) -> Int {
  opaque
  if 0 <= address <= 1 << 56 and heap.seam_at(address) is some(seam) {
    seam.above.used_size()
  } else {
    0
  }
}

pub spec fn are_apart(a: Span, b: Span) -> Bool { a.end <= b.start or b.end <= a.start }

pub spec fn is_sound(heap: Whole) -> Bool {
  heap.is_built()
    and is_tiled(heap)
    and every span: Span { heap.lists(span) == is_hole(heap, span) }
}

// Whether the seams divide the whole region, and nothing else.
pub spec fn is_tiled(heap: Whole) -> Bool {
  opaque
  heap.seam_at(0) is not none
    and (every address: Size {
      if heap.seam_at(address) is not none { is_joined(heap, address) }
    })
    and every lower: Size {
      every higher: Size {
        if lower < higher
            and heap.seam_at(lower) is some(seam)
            and heap.seam_at(higher) is not none {
          lower + seam.above.size() <= higher
        }
      }
    }
}

// Whether the seam at this address isn't between two holes, and each of its tags is repeated at the
// far end of its block.
spec fn is_joined(heap: Whole, address: Size) -> Bool {
  opaque
  seam = heap.seam_at(address) else return false
  start = address - seam.below.size()
  end = address + seam.above.size()
  0 <= start
    and end <= heap.shape.capacity
    and heap.shape.is_aligned(address)
    and not (seam.below.is_free() and seam.above.is_free())
    and (address == 0
      or (start < address and heap.seam_at(start) is some(lower) and lower.above == seam.below))
    and (address == heap.shape.capacity
      or (address < end and heap.seam_at(end) is some(upper) and upper.below == seam.above))
}

// Rule 1. Blocks and holes lie in the region, at the alignment, and no two share a byte.
pub proof fn no_byte_is_shared(heap: Whole, a: Span, b: Span) {
  require is_sound(heap),
    is_block(heap, a) or is_hole(heap, a),
    is_block(heap, b) or is_hole(heap, b)
  claim a.suits(heap.shape)
  claim a == b or are_apart(a, b)
  claim not (is_block(heap, a) and is_hole(heap, a))
}

// Rule 2. Every byte is in a block or a hole.
pub proof fn no_byte_is_lost(heap: Whole, byte: Size) {
  require is_sound(heap), byte < heap.shape.capacity
  claim any span: Span {
    (is_block(heap, span) or is_hole(heap, span)) and span.start <= byte < span.end
  }

  is_covered_from(heap, 0, byte)
}

proof fn is_covered_from(heap: Whole, start: Size, byte: Size) {
  require is_sound(heap), start <= byte < heap.shape.capacity, heap.seam_at(start) is not none
  decreases byte - start
  claim any span: Span {
    (is_block(heap, span) or is_hole(heap, span)) and span.start <= byte < span.end
  }

  if heap.seam_at(start) is some(seam) {
    span = Span { start, end: start + seam.above.size() }
    if span.end <= byte { is_covered_from(heap, span.end, byte) }
  }
}

// Rule 2. Once everything is freed, the whole region is one hole.
pub proof fn all_comes_back(heap: Whole) {
  require is_sound(heap), every span: Span { not is_block(heap, span) }
  claim is_hole(heap, Span { start: 0, end: heap.shape.capacity })

  if heap.seam_at(0) is some(first) {
    end = first.above.size()
    prove not is_block(heap, Span { start: 0, end })
    if heap.seam_at(end) is some(second) {
      prove not is_block(heap, Span { start: end, end: end + second.above.size() })
    }
  }
}

// Rule 3, which holds after every step, and not only when all calls have finished.
pub proof fn no_holes_touch(heap: Whole, lower: Span, upper: Span) {
  require is_sound(heap), is_hole(heap, lower), is_hole(heap, upper)
  claim lower.end != upper.start
}

// Rule 4 speaks of holes. This is why no run of unused bytes is larger than the largest of them.
pub proof fn unused_bytes_are_one_hole(heap: Whole, run: Span) {
  require is_sound(heap), run.start < run.end <= heap.shape.capacity
  require every block: Span {
    if is_block(heap, block) { are_apart(block, run) }
  }

  claim any hole: Span {
    is_hole(heap, hole) and hole.start <= run.start and run.end <= hole.end
  }

  no_byte_is_lost(heap, run.start)
  prove every hole: Span {
    if is_hole(heap, hole) and hole.start <= run.start < hole.end { run.end <= hole.end }
  } by {
    if heap.seam_at(hole.end) is some(seam) and hole.end < run.end {
      prove is_block(heap, Span { start: hole.end, end: hole.end + seam.above.size() })
    }
  }
}

// Whether `now` is `was` with just this split made, in every zone and bin.
pub spec fn is_split(was: Whole, now: Whole, split: Split) -> Bool {
  now.shape == was.shape
    and now.is_built()
    and (every address: Size {
      now.seam_at(address) == after_split(split, address, was.seam_at(address))
    })
    and every span: Span {
      now.lists(span)
        == ((was.lists(span) and span != split.hole)
          or (span == split.rest() and not span.is_empty()))
    }
}

// What a split can count on, if its hole is still there.
pub proof fn hole_can_be_split(heap: Whole, split: Split) {
  require is_sound(heap)
  claim if heap.lists(split.hole) and not split.rest().is_empty() {
    heap.seam_at(split.cut) is none and not heap.lists(split.rest())
  }
}

pub proof fn split_is_sound(was: Whole, now: Whole, split: Split) {
  require is_sound(was),
    is_hole(was, split.hole),
    was.shape.is_aligned(split.cut),
    is_split(was, now, split)
  claim is_sound(now)
  claim every span: Span {
    is_block(now, span) == (is_block(was, span) or span == split.block())
  }

  hole_can_be_split(was, split)
  prove is_joined(was, split.hole.start) and is_joined(was, split.hole.end)
  prove every address: Size {
    if now.seam_at(address) is not none { is_joined(now, address) }
  } by {
    prove address == split.cut or is_joined(was, address)
  }
}

// Whether `now` is `was` with just this merge made, in every zone and bin.
pub spec fn is_merged(was: Whole, now: Whole, merge: Merge) -> Bool {
  now.shape == was.shape
    and now.is_built()
    and (every address: Size {
      now.seam_at(address) == after_merge(merge, address, was.seam_at(address))
    })
    and every span: Span {
      now.lists(span)
        == (span == merge.hole
          or (was.lists(span) and span != merge.below() and span != merge.above()))
    }
}

// What a merge can count on, if the tags at its block's ends call for it.
pub proof fn neighbors_can_be_absorbed(heap: Whole, merge: Merge) {
  require is_sound(heap)
  claim if agrees_below(merge, heap.seam_at(merge.block.start)) {
    heap.seam_at(merge.block.end) is not none
  }

  claim if heap.agrees_with(merge) {
    merge.hole.suits(heap.shape)
      and not heap.lists(merge.hole)
      and heap.lists(merge.below()) == not merge.below().is_empty()
      and heap.lists(merge.above()) == not merge.above().is_empty()
      and merge.block.suits(heap.shape)
  }

  if heap.agrees_with(merge) { prove is_joined(heap, merge.block.end) }
}

pub proof fn merge_is_sound(was: Whole, now: Whole, merge: Merge) {
  require is_sound(was), was.agrees_with(merge), is_merged(was, now, merge)
  claim is_sound(now)
  claim every span: Span {
    is_block(now, span) == (is_block(was, span) and span != merge.block)
  }

  neighbors_can_be_absorbed(was, merge)
  prove is_joined(was, merge.block.start) and is_joined(was, merge.block.end)
  prove is_joined(was, merge.hole.start) and is_joined(was, merge.hole.end)
  prove every address: Size {
    if merge.hole.start < address < merge.hole.end { now.seam_at(address) is none }
  }

  prove every address: Size {
    if now.seam_at(address) is not none { is_joined(now, address) }
  } by {
    prove is_joined(was, address)
  }
}

// Whether the block is in use, and has the hole above it that the plan says.
pub spec fn calls_for(heap: Whole, shrink: Shrink) -> Bool {
  is_block(heap, shrink.block) and agrees_above(shrink.merge(), heap.seam_at(shrink.block.end))
}

// Whether `now` is `was` with just this shrink made, in every zone and bin.
pub spec fn is_shrunk(was: Whole, now: Whole, shrink: Shrink) -> Bool {
  now.shape == was.shape
    and now.is_built()
    and (every address: Size {
      now.seam_at(address) == after_merge(
        shrink.merge(),
        address,
        after_split(shrink.split(), address, was.seam_at(address)),
      )
    })
    and every span: Span {
      now.lists(span)
        == (span == shrink.hole or (was.lists(span) and span != shrink.merge().above()))
    }
}

// What a shrink can count on, if its block is still there.
pub proof fn block_can_be_cut(heap: Whole, shrink: Shrink) {
  require is_sound(heap), heap.shape.is_aligned(shrink.kept().size())
  claim if is_block(heap, shrink.block) { heap.seam_at(shrink.block.end) is not none }
  claim if calls_for(heap, shrink) {
    shrink.hole.suits(heap.shape)
      and shrink.block.suits(heap.shape)
      and heap.seam_at(shrink.hole.start) is none
      and not heap.lists(shrink.hole)
      and heap.lists(shrink.merge().above()) == not shrink.merge().above().is_empty()
  }

  if calls_for(heap, shrink) {
    prove is_joined(heap, shrink.block.start) and is_joined(heap, shrink.block.end)
  }
}

pub proof fn shrink_is_sound(was: Whole, now: Whole, shrink: Shrink) {
  require is_sound(was),
    was.shape.is_aligned(shrink.kept().size()),
    calls_for(was, shrink),
    is_shrunk(was, now, shrink)
  claim is_sound(now)
  claim every span: Span {
    is_block(now, span) == ((is_block(was, span) and span != shrink.block) or span == shrink.kept())
  }

  block_can_be_cut(was, shrink)
  prove is_joined(was, shrink.block.start) and is_joined(was, shrink.block.end)
  prove is_joined(was, shrink.hole.end)
  prove every address: Size {
    if shrink.block.start < address < shrink.hole.end and address != shrink.hole.start {
      now.seam_at(address) is none
    }
  }

  prove every address: Size {
    if now.seam_at(address) is not none { is_joined(now, address) }
  } by {
    prove address == shrink.hole.start or is_joined(was, address)
  }

  prove is_tiled(now)
}

// Whether `now` has the seams and the bins of `was`.
pub spec fn is_unchanged(was: Whole, now: Whole) -> Bool {
  now.shape == was.shape and now.is_built() and now.has_seams_of(was) and now.has_lists_of(was)
}

pub proof fn unchanged_is_sound(was: Whole, now: Whole) {
  require is_sound(was), is_unchanged(was, now)
  claim is_sound(now)
}

pub fn new_heap(identity: Identity) -> Whole {
  claim result.home() == identity and is_sound(result)
  claim every span: Span { not is_block(result, span) }

  Whole(identity)
}
