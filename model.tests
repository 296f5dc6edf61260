// A plain heap to compare the real one with, and a check of the real one's insides.

import ./holes { Block, Heap, Outcome }
import ./shard { Shard }
import ./stepping { Request }

// Says, for each byte, the offset of the block that has it. Holes aren't stored, so there's nothing
// to split or merge.
pub type Model { alignment: Int, owners: List<Int?> }

pub fn Model.new(capacity: Size, alignment: Int) -> Model {
  Model { alignment, owners: List<Int?>.filled(capacity, none) }
}

pub fn Model.empty_heap(self, zones: Int) -> List<Shard> {
  holes.new(@owners.size, @alignment, zones)
}

pub fn Model.blocks(self) -> List<Block> {
  var found = List<Block>(), start = 0
  for end in 1..=@owners.size {
    if end == @owners.size or @owners[end] != @owners[start] {
      found.push(Block { offset: start, size: end - start, is_free: @owners[start] is none })
      start = end
    }
  }

  found
}

// What a call that runs alone does: it takes the smallest hole that fits, and then the lowest.
pub fn Model.allocate(edit self, size: Int) -> Outcome {
  if size < 1 { return :refused(:bad_size) }
  fitting = @blocks().filter(block => block.is_free and block.size >= size)
  best = fitting.min_by(block => (block.size, block.offset)) else return :refused(:no_room)
  if not @give(best.offset, size) { panic("the hole fits") }
  :allocated(best.offset)
}

// Gives out a block at this offset, or returns false if any of its bytes isn't there to give.
pub fn Model.give(edit self, offset: Size, size: Int) -> Bool {
  var end = offset + size
  while end % @alignment != 0 { end += 1 }
  if offset % @alignment != 0 or end > @owners.size { return false }
  if @owners[offset..end].any(owner => owner is not none) { return false }
  for at in offset..end { @owners[at] = offset }
  true
}

pub fn Model.free(edit self, offset: Int) -> Outcome {
  if not @owners.has(offset) { return :refused(:not_allocated) }
  for edit owner in @owners {
    if owner == offset { owner = none }
  }

  :freed
}

// The block keeps its first `size` bytes, and any more that it takes to reach the alignment.
pub fn Model.shrink(edit self, offset: Int, size: Int) -> Outcome {
  if size < 1 { return :refused(:bad_size) }
  if not @owners.has(offset) { return :refused(:not_allocated) }
  if size > @owners.count(owner => owner == offset) { return :refused(:too_large) }
  var end = offset + size
  while end % @alignment != 0 { end += 1 }
  for edit owner in @owners[end..] {
    if owner == offset { owner = none }
  }

  :shrunk
}

// What a swap that runs alone does: it frees, and then allocates the largest size that's left, or
// the first of those that tie, again and again. A refusal leaves the model as it was.
pub fn Model.swap(edit self, offsets: [Int], sizes: [Int]) -> Outcome {
  if sizes.any(size => size < 1) { return :refused(:bad_size) }
  var after = copy self
  for offset in offsets {
    if after.free(offset) != :freed { return :refused(:not_allocated) }
  }

  var placed = List<Size>.filled(sizes.size, 0), left = List.filled_by(sizes.size, at => at)
  while left.find_min_by(at => (-sizes[at].ceil_div(@alignment), at)) is some(next) {
    at = left.remove(next)
    :allocated(offset) = after.allocate(sizes[at]) else return :refused(:no_room)
    placed[at] = offset
  }

  self = after
  :swapped(placed)
}

pub fn Model.answer(edit self, request: Request) -> Outcome {
  match request {
    :allocate(size) => @allocate(size)
    :free(offset) => @free(offset)
    :swap(offsets, sizes) => @swap(offsets, sizes)
    :shrink(offset, size) => @shrink(offset, size)
  }
}

// Expects the heap to have the model's blocks, each with both of its tags in the right zones and
// each hole in the right bin, and to have no other tags or entries.
pub fn expect_heap_to_match(model: Model) {
  blocks = model.blocks()
  expect holes.blocks() == blocks

  layout = Heap.layout(0)
  ends = blocks.map(block => (block.offset + block.size, block.size, block.is_free))
  var tagged_ends = List<(Int, Size, Bool)>(), listed = List<Block>()
  for key in 0..layout.zones {
    for seam in Heap.copy_zone(key).seams.list() {
      expect layout.zone_of(seam.address) == key
      if seam.address > 0 {
        tagged_ends.push((seam.address, seam.below.size(), seam.below.is_free()))
      }
    }
  }

  for key in layout.zones..=layout.last_bin() {
    for hole in Heap.list_holes(key) {
      expect layout.bin_of(hole.size()) == key
      listed.push(Block { offset: hole.start, size: hole.size(), is_free: true })
    }
  }

  expect tagged_ends.sorted() == ends
  expect listed.sorted_by(hole => hole.offset) == blocks.filter(block => block.is_free)
}
