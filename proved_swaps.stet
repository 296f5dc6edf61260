// Proves that a swap's steps, `Swap.advance`, keep the heap sound, and that a swap happens whole or
// not at all. That it picks the holes that the placing rule does, or finds none, is only tested.

part of proved

// What a swap's outcome has to say about the heap before its last step, and after it.
spec fn is_right_swap(
  offsets: [Int],
  sizes: [Int],
  outcome: Outcome,
  was: Whole,
  now: Whole,
) -> Bool {
  match outcome {
    :swapped(placed) =>
      are_good(sizes) and are_in_use(offsets, was) and is_swapped(offsets, sizes, placed, was, now)
    :refused(:bad_size) => identical(now, was) and not are_good(sizes)
    :refused(:not_allocated) =>
      identical(now, was) and are_good(sizes) and not are_in_use(offsets, was)
    :refused(:no_room) => identical(now, was) and are_good(sizes) and are_in_use(offsets, was)
    else => false
  }
}

spec fn are_good(sizes: [Int]) -> Bool {
  every size in sizes { size >= 1 }
}

spec fn are_in_use(offsets: [Int], heap: Whole) -> Bool {
  placing.has_no_duplicates(offsets) and every offset in offsets { size_at(heap, offset) > 0 }
}

// Each size has a block of its own, which isn't one that was kept. The blocks that were given back
// are gone, and no other has changed. In a sound heap, no two of all these share a byte.
spec fn is_swapped(offsets: [Int], sizes: [Int], placed: [Size], was: Whole, now: Whole) -> Bool {
  placed.size == sizes.size
    and (every at, start in placed {
      is_block_for(was.shape, sizes[at], size_at(now, start))
        and size_kept(offsets, was, start) == 0
        and every earlier in 0..at { placed[earlier] != start }
    })
    and every address: Size {
      placed.has(address) or size_at(now, address) == size_kept(offsets, was, address)
    }
}

spec fn size_kept(offsets: [Int], heap: Whole, address: Size) -> Int {
  if offsets.has(address) { 0 } else { size_at(heap, address) }
}

// All that a step relies on from the swap's earlier steps. No other call can make it false.
spec fn is_swap_of(layout: Layout, offsets: [Int], sizes: [Int], swap: Swap) -> Bool {
  swap.request.is_for(layout, offsets, sizes) and swap.has_offset_for_each_size()
}

fn start_swap(heap: Whole, offsets: [Int], sizes: [Int]) -> Swap {
  proved require is_sound(heap)
  claim if result.stage is :done(outcome) {
    is_right_swap(offsets, sizes, outcome, heap, heap)
  } else {
    is_swap_of(heap.shape, offsets, sizes, result)
  }

  prove every address: Int {
    if size_at(heap, address) > 0 { 0 <= address < heap.shape.capacity }
  }

  Swap(heap.shape, offsets, sizes)
}

// Every step leaves the heap sound. A swap's last step gives the right outcome for the heap as it
// is then, and its others change nothing at all. `swap` is as the step leaves it.
spec fn is_right_step(offsets: [Int], sizes: [Int], swap: Swap, was: Whole, now: Whole) -> Bool {
  now.shape == was.shape
    and is_sound(now)
    and if swap.stage is :done(outcome) {
      is_right_swap(offsets, sizes, outcome, was, now)
    } else {
      identical(now, was) and is_swap_of(was.shape, offsets, sizes, swap)
    }
}

// The prover can't take every stage at once, so this is proved in two halves.
fn step_swap(edit heap: Whole, offsets: [Int], sizes: [Int], edit swap: Swap) {
  proved require is_sound(heap) and is_swap_of(heap.shape, offsets, sizes, swap)
  proved require swap.stage is not :done(_)
  claim is_right_step(offsets, sizes, swap, old heap, heap)

  match swap.stage {
    :commit(_) | :final_try => try_to_make(edit heap, offsets, sizes, edit swap)
    else => look_around(edit heap, offsets, sizes, edit swap)
  }
}

// These stages only read, so all that can go wrong is the reason for a refusal.
fn look_around(edit heap: Whole, offsets: [Int], sizes: [Int], edit swap: Swap) {
  proved require is_sound(heap) and is_swap_of(heap.shape, offsets, sizes, swap)
  proved require swap.stage is :read_start | :read_end(_) | :search(_) | :last_look
  claim is_right_step(offsets, sizes, swap, old heap, heap)

  advance_swap(edit heap, edit swap)
  prove if swap.stage is :done(outcome) { outcome is :refused(:not_allocated | :no_room) }
  prove if swap.stage is :done(:refused(:not_allocated)) { not are_in_use(offsets, heap) }
  prove if swap.stage is :done(:refused(:no_room)) { are_in_use(offsets, heap) }
}

// These leave the heap just as `carry_out` would if they make the swap, and otherwise as it was.
fn try_to_make(edit heap: Whole, offsets: [Int], sizes: [Int], edit swap: Swap) {
  proved require is_sound(heap) and is_swap_of(heap.shape, offsets, sizes, swap)
  proved require swap.stage is :commit(_) | :final_try
  claim is_right_step(offsets, sizes, swap, old heap, heap)

  spec stage = swap.stage
  var expected = copy heap
  advance_swap(edit heap, edit swap)
  if swap.stage is :done(:swapped(placed)) {
    carry_out(edit expected, offsets, sizes, swap.request, placed)
  }

  prove identical(heap, expected) by { cases stage }
}

inline fn advance_swap(edit heap: Whole, edit swap: Swap) {
  home = heap.home()
  var contention = Contention {}
  with Heap = edit heap { swap.advance(home, edit contention) }
}

fn really_carry_out(
  edit heap: Whole,
  _offsets: [Int],
  _sizes: [Int],
  request: SwapRequest,
  placed: [Size],
) {
  home = heap.home()
  with Heap = edit heap { swaps.carry_out(home, request, placed) }
}

// The loops of `swaps.carry_out` can't have invariants about the heap, which they only reach
// through its port. So these copies have them, and are proved to do the same.
fn carry_out(edit heap: Whole, offsets: [Int], sizes: [Int], request: SwapRequest, placed: [Size]) {
  spec was = old heap
  proved require is_sound(was)
    and request.is_for(was.shape, offsets, sizes)
    and placed.size == sizes.size
  claim same as really_carry_out
  claim heap.shape == was.shape and is_sound(heap)
  claim are_in_use(offsets, was) and is_swapped(offsets, sizes, placed, was, heap)

  for done, offset in request.offsets {
    invariant every i in 0..done { size_at(was, offsets[i]) > 0 }
    invariant every address: Size {
      size_at(heap, address) == size_kept(offsets[..done], was, address)
    }

    free_at(edit heap, offset)
  }

  spec freed = heap
  spec ranked = request.largest_first
  for done, at in request.largest_first {
    invariant every i in 0..done {
      size_at(heap, placed[ranked[i]]) == request.sizes[ranked[i]]
        and 1 <= request.sizes[ranked[i]] <= was.shape.capacity
        and size_at(freed, placed[ranked[i]]) == 0
    }

    invariant every j in 0..done {
      every i in 0..j { placed[ranked[i]] != placed[ranked[j]] }
    }

    invariant every address: Size {
      size_at(heap, address) == size_at(freed, address)
        or any i in 0..done { placed[ranked[i]] == address }
    }

    allocate_at(edit heap, placed[at], request.sizes[at])
  }
}

fn free_at(edit heap: Whole, start: Size) {
  spec was = old heap
  proved require is_sound(was)
  claim heap.shape == was.shape and is_sound(heap) and size_at(was, start) > 0
  claim every address: Size {
    size_at(heap, address) == if address == start { 0 } else { size_at(was, address) }
  }

  home = heap.home()
  spec merge = merge_at(was, start)
  proof rules.neighbors_can_be_absorbed(heap, merge)
  with Heap = edit heap { swaps.free_at(home, start) }
  prove size_at(was, start) > 0
  prove merge.block.start == start and was.agrees_with(merge)

  // It makes the same change as a lone free, so the same rule applies.
  prove is_merged(was, heap, merge)
  proof rules.merge_is_sound(was, heap, merge)
}

// The merge that the tags call for, if a block that's in use starts at this address.
spec fn merge_at(heap: Whole, start: Size) -> Merge {
  nothing = Merge { block: Span { start: 0, end: 1 }, hole: Span { start: 0, end: 1 } }
  lower = heap.seam_at(start) else return nothing
  end = start + lower.above.used_size()
  if end == start or end > 1 << 56 { return nothing }
  upper = heap.seam_at(end) else return nothing
  if lower.below.free_size() > start or end + upper.above.free_size() > 1 << 56 { return nothing }
  Merge {
    block: Span { start, end },
    hole: Span { start: start - lower.below.free_size(), end: end + upper.above.free_size() },
  }
}

fn allocate_at(edit heap: Whole, start: Size, size: Int) {
  spec was = old heap
  proved require is_sound(was) and (size > was.shape.capacity or was.shape.is_aligned(size))
  claim heap.shape == was.shape and is_sound(heap)
  claim 1 <= size <= was.shape.capacity and size_at(was, start) == 0
  claim every address: Size {
    size_at(heap, address) == if address == start { size } else { size_at(was, address) }
  }

  layout = heap.shape
  spec hole = hole_at(was, start)
  proof if is_hole(was, hole) { rules.no_byte_is_shared(was, hole, hole) }
  proof if 1 <= size <= hole.size() {
    rules.hole_can_be_split(was, Split { hole, cut: start + size })
  }

  with Heap = edit heap { swaps.allocate_at(layout, start, size) }
  prove is_hole(was, hole) and 1 <= size <= hole.size()
  spec split = Split { hole, cut: start + size }
  prove was.shape.is_aligned(split.cut)

  // It makes the same change as a lone allocation.
  prove is_split(was, heap, split)
  proof rules.split_is_sound(was, heap, split)
}

// The hole that starts at this address, which is empty if none does.
spec fn hole_at(heap: Whole, start: Size) -> Span {
  size = if heap.seam_at(start) is some(seam) { seam.above.free_size() } else { 0 }
  Span { start, end: min(start + size, 1 << 56) }
}
