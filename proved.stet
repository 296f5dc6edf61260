// Proves rules 1 to 4 of NOTES.md about the code that threads really run, `steps.advance`.
//
// Each step is proved for any sound heap, however stale its plan is. So the rules hold in every
// interleaving of any number of calls, as long as no other thread can see a step half done. That's
// the job of the locks, which these proofs leave out.

import ./holes { Contention, Heap }
import ./plans { Merge, Span, Split }
import ./rules { is_hole, is_merged, is_sound, is_split, is_unchanged }
import ./steps { Stage }
import ./whole { Whole }

fn try_split(edit heap: Whole, split: Split) -> Stage {
  spec was = old heap
  proved require is_sound(was) and split.hole.suits(was.shape) and was.shape.is_aligned(split.cut)
  claim if is_hole(was, split.hole) { result == :done(:allocated(split.hole.start)) }
  claim if is_hole(was, split.hole) { is_split(was, heap, split) }
  claim if not is_hole(was, split.hole) {
    result is :search(search) and search.size == split.block().size()
  }

  claim if not is_hole(was, split.hole) { is_unchanged(was, heap) }

  proof rules.hole_can_be_split(heap, split)
  advance(edit heap, :split(split))
}

fn try_merge(edit heap: Whole, merge: Merge) -> Stage {
  spec was = old heap
  proved require is_sound(was)
  claim result
    == if was.agrees_with(merge) { :done(:freed) } else { :read_start(merge.block.start) }
  claim if was.agrees_with(merge) { is_merged(was, heap, merge) }
  claim if not was.agrees_with(merge) { is_unchanged(was, heap) }

  proof rules.neighbors_can_be_absorbed(heap, merge)
  next = advance(edit heap, :merge(merge))
  spec is_in_zone = was.shape.zone_of(merge.hole.start) == was.shape.zone_of(merge.hole.end)
  prove if is_in_zone and was.agrees_with(merge) { is_merged(was, heap, merge) }
  prove if not was.agrees_with(merge) { is_unchanged(was, heap) }
  prove if not is_in_zone and was.agrees_with(merge) { heap.is_built() } by {
    cases merge.below().is_empty(), merge.above().is_empty()
  }

  next
}

fn search_all(edit heap: Whole, size: Size) -> Stage {
  spec was = old heap
  proved require is_sound(was) and was.shape.is_aligned(size) and 1 <= size <= was.shape.capacity
  claim is_unchanged(was, heap)
  claim if result is :split(split) {
    is_hole(was, split.hole) and split.block().size() == size
  } else {
    result == :done(:refused(:no_room)) and every hole: Span {
      if is_hole(was, hole) { hole.size() < size }
    }
  }

  advance(edit heap, :search_all(size))
}

inline fn advance(edit heap: Whole, stage: Stage) -> Stage {
  layout = heap.shape
  var contention = Contention {}
  with Heap = edit heap { steps.advance(layout, stage, edit contention) }
}
