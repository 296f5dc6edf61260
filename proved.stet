// Proves rules 1 to 4, 11 and 12 of NOTES.md about the code that threads really run,
// `steps.advance`. proved_swaps.stet adds the steps of a swap, and proved_turns.stet proves rule 8.
//
// Each step is proved for any sound heap, however stale its plan is. So the rules hold in every
// interleaving of any number of calls, as long as no other thread can see a step half done. That's
// the job of the locks, which these proofs leave out.

part proved_swaps, proved_turns

import ./holes { Client, Contention, Heap, Outcome }
import ./identity { Identity }
import ./layout { Layout }
import ./pace
import ./placing { SwapRequest }
import ./plans { Merge, Shrink, Span, Split }
import ./rules {
  are_apart, is_block, is_hole, is_merged, is_sound, is_split, is_unchanged, size_at,
}
import ./stepping { Progress, Request }
import ./steps { Answer, Stage }
import ./swaps { Swap }
import ./whole { Whole }

// Starts a call for each request on a new heap, and steps them in any order.
fn run(identity: Identity, requests: [Request], schedule: [Size]) -> Whole {
  claim is_sound(result) and result.home() == identity

  spec layout = identity.layout
  var heap = rules.new_heap(identity), calls = List<Progress>()
  for request in requests {
    calls.push(match request {
      :allocate(_) | :free(_) | :shrink(_, _) => :single(start(heap, request))
      :swap(offsets, sizes) => :swap(start_swap(heap, offsets, sizes))
    })
  }

  for call in schedule {
    // This is all that one call's step has to keep true for the others.
    invariant heap.home() == identity and is_sound(heap) and calls.size == requests.size
    invariant every at, progress in calls { is_progress_of(layout, requests[at], progress) }

    match copy calls[call] {
      :single(stage) => if stage is not :done(_) {
        calls[call] = :single(step(edit heap, requests[call], stage))
      }
      :swap(swap) => if swap.stage is not :done(_) and requests[call] is :swap(offsets, sizes) {
        var next = copy swap
        step_swap(edit heap, offsets, sizes, edit next)
        calls[call] = :swap(next)
      }
    }
  }

  heap
}

spec fn is_progress_of(layout: Layout, request: Request, progress: Progress) -> Bool {
  match progress {
    :single(stage) => stage is :done(_) or is_stage_of(layout, request, stage)
    :swap(swap) => request is :swap(offsets, sizes)
      and (swap.stage is :done(_) or is_swap_of(layout, offsets, sizes, swap))
  }
}

fn start(heap: Whole, request: Request) -> Stage {
  proved require is_sound(heap) and request is not :swap(_, _)
  claim if result is :done(outcome) {
    is_right(request, outcome, heap, heap)
  } else {
    is_stage_of(heap.shape, request, result)
  }

  prove every span: Span {
    if is_block(heap, span) or is_hole(heap, span) { span.suits(heap.shape) }
  }

  match request {
    :allocate(size) => steps.start_allocation(heap.shape, size)
    :free(offset) => steps.start_free(heap.shape, offset)
    :shrink(offset, size) => steps.start_shrink(heap.shape, offset, size)
    :swap(_, _) => panic("a swap has stages of its own")
  }
}

// Every step leaves the heap sound. A call's last step gives the right outcome for the heap as it
// is then, and its others change no block.
fn step(edit heap: Whole, request: Request, stage: Stage) -> Stage {
  spec was = old heap
  proved require is_sound(was) and is_stage_of(was.shape, request, stage)
  claim heap.shape == was.shape and is_sound(heap)
  claim if result is :done(outcome) { is_right(request, outcome, was, heap) }
  claim if result is not :done(_) {
    has_same_blocks(was, heap) and is_stage_of(was.shape, request, result)
  }

  next = match stage {
    :split(split) => try_split(edit heap, split)
    :merge(merge) => try_merge(edit heap, merge)
    :shrink(shrink) => try_shrink(edit heap, shrink)
    :search_all(size) => search_all(edit heap, size)
    else => look(edit heap, request, stage)
  }

  prove every span: Span {
    if is_block(was, span) or is_hole(was, span) { span.suits(was.shape) }
  } by {
    rules.no_byte_is_shared(was, span, span)
  }

  proof if stage is :split(split) and next is :done(_) {
    rules.split_is_sound(was, heap, split)

    // The new block lies in the region.
    rules.no_byte_is_shared(heap, split.block(), split.block())
    prove every block: Span {
      if is_block(was, block) { are_apart(block, split.hole) }
    } by {
      // Its bytes were a hole's, so no block had them.
      rules.no_byte_is_shared(was, block, split.hole)
    }

    prove is_given(split.block(), was, heap)
  } else {
    if stage is :merge(merge) and next is :done(_) {
      rules.merge_is_sound(was, heap, merge)
    } else if stage is :shrink(shrink) and next is :done(_) {
      rules.shrink_is_sound(was, heap, shrink)
    } else {
      rules.unchanged_is_sound(was, heap)
    }
  }

  proof if request is :allocate(size) and stage is :search_all(rounded) {
    prove every hole: Span {
      if is_hole(was, hole) and hole.size() < rounded { hole.size() < size }
    } by {
      plans.has_aligned_size(was.shape, hole)

      // No hole's size lies between the request and its rounding.
      rounding_skips_no_size(was.shape, size, rounded, hole.size())
    }
  }

  next
}

// What a call's outcome has to say about the heap before its last step, and after it.
spec fn is_right(request: Request, outcome: Answer, was: Whole, now: Whole) -> Bool {
  match (request, outcome) {
    (:allocate(size), :allocated(offset)) => any block: Span {
      block.start == offset
        and is_block_for(was.shape, size, block.size())
        and is_given(block, was, now)
    }
    (:allocate(size), :refused(:no_room)) => has_same_blocks(was, now) and every hole: Span {
      if is_hole(was, hole) { hole.size() < size }
    }
    (:allocate(size), :refused(:bad_size)) => has_same_blocks(was, now) and size < 1
    (:free(offset), :freed) => any block: Span {
      block.start == offset and is_taken_back(block, was, now)
    }
    (:free(offset), :refused(:not_allocated)) => has_same_blocks(was, now) and every block: Span {
      if is_block(was, block) { block.start != offset }
    }
    (:shrink(offset, size), :shrunk) => is_cut_short(offset, size, was, now)
    (:shrink(_, size), :refused(:bad_size)) => identical(now, was) and size < 1
    (:shrink(offset, size), :refused(:not_allocated)) =>
      identical(now, was) and size >= 1 and size_at(was, offset) == 0
    (:shrink(offset, size), :refused(:too_large)) =>
      identical(now, was) and 0 < size_at(was, offset) < size
    else => false
  }
}

// The block still starts at its offset, has the size asked for, and hasn't grown. No other block
// has changed, come or gone.
spec fn is_cut_short(offset: Int, size: Int, was: Whole, now: Whole) -> Bool {
  is_block_for(was.shape, size, size_at(now, offset))
    and size_at(now, offset) <= size_at(was, offset)
    and every address: Size {
      address == offset or size_at(now, address) == size_at(was, address)
    }
}

// The new block is in the region, has no byte of one that's in use, and is the only change.
spec fn is_given(block: Span, was: Whole, now: Whole) -> Bool {
  block.suits(was.shape)
    and (every other: Span {
      if is_block(was, other) { are_apart(other, block) }
    })
    and every other: Span {
      is_block(now, other) == (is_block(was, other) or other == block)
    }
}

spec fn is_taken_back(block: Span, was: Whole, now: Whole) -> Bool {
  is_block(was, block) and every other: Span {
    is_block(now, other) == (is_block(was, other) and other != block)
  }
}

spec fn has_same_blocks(was: Whole, now: Whole) -> Bool {
  every span: Span { is_block(now, span) == is_block(was, span) }
}

// Whether `size` is the request, rounded up to the alignment.
spec fn is_block_for(layout: Layout, request: Int, size: Int) -> Bool {
  1 <= request <= size < request + layout.alignment
    and layout.is_aligned(size)
    and size <= layout.capacity
}

// All that a step relies on from the call's earlier steps. It says nothing of the heap's blocks, so
// no other call can make it false.
spec fn is_stage_of(layout: Layout, request: Request, stage: Stage) -> Bool {
  match (request, stage) {
    (:allocate(size), :search(search)) =>
      is_block_for(layout, size, search.size) and layout.zones <= search.bin <= layout.last_bin()
    (:allocate(size), :search_all(rounded)) => is_block_for(layout, size, rounded)
    (:allocate(size), :split(split)) =>
      is_block_for(layout, size, split.block().size()) and split.hole.suits(layout)
    (:free(offset), :read_start(start)) => start == offset
    (:free(offset), :read_end(merge) | :merge(merge)) => merge.block.start == offset
    (:shrink(offset, size), :read_to_shrink(asked)) => asked.start == offset
      and if size > layout.capacity {
        asked.size == size
      } else {
        is_block_for(layout, size, asked.size)
      }
    (:shrink(offset, size), :read_end_to_shrink(shrink) | :shrink(shrink)) =>
      shrink.block.start == offset and is_block_for(layout, size, shrink.kept().size())
    else => false
  }
}

// The steps that hold one lock, and only make a plan.
fn look(edit heap: Whole, request: Request, stage: Stage) -> Stage {
  spec was = old heap
  proved require is_sound(was) and is_stage_of(was.shape, request, stage)
  proved require stage is :search(_)
    | :read_start(_)
    | :read_end(_)
    | :read_to_shrink(_)
    | :read_end_to_shrink(_)
  claim is_unchanged(was, heap)
  claim if result is :done(outcome) {
    is_right(request, outcome, was, heap)
  } else {
    is_stage_of(was.shape, request, result)
  }

  prove every hole: Span {
    if is_hole(was, hole) { hole.suits(was.shape) }
  }

  // Rounding a size up never makes it too large for a block that it fitted.
  proof if request is :shrink(_, size)
      and stage is :read_to_shrink(asked)
      and size_at(was, asked.start) > 0 {
    spec block = Span { start: asked.start, end: asked.start + size_at(was, asked.start) }
    rules.no_byte_is_shared(was, block, block)
    plans.has_aligned_size(was.shape, block)
    if size <= was.shape.capacity {
      rounding_skips_no_size(was.shape, size, asked.size, block.size())
    }
  }

  advance(edit heap, stage)
}

fn try_split(edit heap: Whole, split: Split) -> Stage {
  spec was = old heap
  proved require is_sound(was) and split.hole.suits(was.shape) and was.shape.is_aligned(split.cut)
  claim if is_hole(was, split.hole) { result == :done(:allocated(split.hole.start)) }
  claim if is_hole(was, split.hole) { is_split(was, heap, split) }
  claim if not is_hole(was, split.hole) {
    result is :search(search)
      and search.size == split.block().size()
      and search.bin == was.shape.bin_of(search.size)
  }

  claim if not is_hole(was, split.hole) { is_unchanged(was, heap) }

  proof rules.hole_can_be_split(heap, split)
  advance(edit heap, :split(split))
}

fn try_merge(edit heap: Whole, merge: Merge) -> Stage {
  spec was = old heap
  proved require is_sound(was)
  claim result
    == if was.agrees_with(merge) { :done(:freed) } else { :read_start(merge.block.start) }
  claim if was.agrees_with(merge) { is_merged(was, heap, merge) }
  claim if not was.agrees_with(merge) { is_unchanged(was, heap) }

  proof rules.neighbors_can_be_absorbed(heap, merge)
  next = advance(edit heap, :merge(merge))
  spec is_in_zone = was.shape.zone_of(merge.hole.start) == was.shape.zone_of(merge.hole.end)
  prove if is_in_zone and was.agrees_with(merge) { is_merged(was, heap, merge) }
  prove if not was.agrees_with(merge) { is_unchanged(was, heap) }

  next
}

fn try_shrink(edit heap: Whole, shrink: Shrink) -> Stage {
  spec was = old heap
  spec is_current = rules.calls_for(was, shrink)
  proved require is_sound(was) and was.shape.is_aligned(shrink.kept().size())
  claim if is_current { result == :done(:shrunk) }
  claim if is_current { rules.is_shrunk(was, heap, shrink) }
  claim if not is_current {
    result is :read_to_shrink(asked)
      and asked.start == shrink.block.start
      and asked.size == shrink.kept().size()
  }

  claim if not is_current { is_unchanged(was, heap) }

  proof rules.block_can_be_cut(heap, shrink)
  advance(edit heap, :shrink(shrink))
}

fn search_all(edit heap: Whole, size: Size) -> Stage {
  spec was = old heap
  proved require is_sound(was) and was.shape.is_aligned(size) and 1 <= size <= was.shape.capacity
  claim is_unchanged(was, heap)
  claim if result is :split(split) {
    is_hole(was, split.hole) and split.block().size() == size
  } else {
    result == :done(:refused(:no_room)) and every hole: Span {
      if is_hole(was, hole) { hole.size() < size }
    }
  }

  advance(edit heap, :search_all(size))
}

inline fn advance(edit heap: Whole, stage: Stage) -> Stage {
  home = heap.home()
  var contention = Contention {}
  with Heap = edit heap { steps.advance(home, stage, edit contention) }
}

proof fn rounding_skips_no_size(layout: Layout, request: Int, rounded: Int, size: Int) {
  require is_block_for(layout, request, rounded)
  claim if 0 <= size < rounded and layout.is_aligned(size) { size < request }
}
