// Compares the heap with a plain list of blocks, on regions that are too large for model.tests.

import random
import sim
import ./holes { Block, Client, Heap, Outcome }
import ./stepping { Call, Request }

// Every block and hole, by offset.
type PlainHeap { alignment: Size, blocks: List<Block> }

fn PlainHeap.allocate(edit self, request: Size) -> Size? {
  size = request.ceil_div(@alignment) * @alignment
  var best: Size? = none
  for at, block in @blocks {
    if not block.is_free or block.size < size { continue }
    if best is some(other) and @blocks[other].size <= block.size { continue }
    best = at
  }

  offset = @blocks[try best].offset
  @give(offset, request)
  offset
}

// Cuts a block from the hole that starts at this offset, which has to fit it.
fn PlainHeap.give(edit self, offset: Size, request: Size) {
  size = request.ceil_div(@alignment) * @alignment
  at = @blocks.partition_point(block => block.offset < offset)
  hole = @blocks[at]
  expect hole.offset == offset and hole.is_free and hole.size >= size
  @blocks[at] = Block { offset, size, is_free: false }
  if hole.size > size {
    @blocks.insert(at + 1, Block { offset: offset + size, size: hole.size - size, is_free: true })
  }
}

fn PlainHeap.free(edit self, offset: Size) {
  at = @blocks.partition_point(block => block.offset < offset)
  @blocks[at].is_free = true
  if at + 1 < @blocks.size and @blocks[at + 1].is_free { @join_with_next(at) }
  if at > 0 and @blocks[at - 1].is_free { @join_with_next(at - 1) }
}

fn PlainHeap.shrink(edit self, offset: Int, request: Size) -> Outcome {
  if not @is_in_use(offset) { return :refused(:not_allocated) }
  at = @blocks.partition_point(block => block.offset < offset)
  if request > @blocks[at].size { return :refused(:too_large) }
  size = request.ceil_div(@alignment) * @alignment
  if size < @blocks[at].size {
    rest = Block { offset: offset + size, size: @blocks[at].size - size, is_free: false }
    @blocks[at].size = size
    @blocks.insert(at + 1, rest)
    @free(rest.offset)
  }

  :shrunk
}

fn PlainHeap.is_in_use(self, offset: Int) -> Bool {
  @blocks.any(block => block.offset == offset and not block.is_free)
}

fn PlainHeap.largest_first(self, sizes: [Int]) -> List<Int> {
  List.filled_by(sizes.size, at => at).sorted_by(at => (-sizes[at].ceil_div(@alignment), at))
}

fn PlainHeap.swap(edit self, offsets: [Int], sizes: [Int]) -> Outcome {
  var after = copy self, placed = List<Size>.filled(sizes.size, 0)
  for offset in offsets {
    if not after.is_in_use(offset) { return :refused(:not_allocated) }
    after.free(offset)
  }

  for at in @largest_first(sizes) {
    placed[at] = after.allocate(sizes[at]) else return :refused(:no_room)
  }

  self = after
  :swapped(placed)
}

fn PlainHeap.join_with_next(edit self, at: Size) {
  next = @blocks.remove(at + 1)
  @blocks[at].size += next.size
}

data Load { capacity: Size, alignment: Size, zones: Size, buffers: Size, rounds: Size }

// Keeps replacing buffers at random, and then frees them all.
fn compare(load: Load, seed: Int, any_size: fn(edit random.Rng) -> Size) {
  whole = Block { offset: 0, size: load.capacity, is_free: true }
  var plain = PlainHeap { alignment: load.alignment, blocks: [whole] }
  var rng = random.new(seed), held = List<Size?>.filled(load.buffers, none)
  with Heap = holes.new(load.capacity, load.alignment, load.zones) {
    var client = Client()
    for round in 0..load.rounds {
      edit slot = held[rng.below(held.size)]
      if slot.take() is some(offset) {
        client.free(offset)
        plain.free(offset)
        expect client.free(offset) fails :not_allocated
      }

      size = any_size(edit rng)
      slot = client.allocate(size) catch :no_room { none }
      expect slot == plain.allocate(size)
      if round % 1000 == 0 { expect holes.blocks() == plain.blocks }
    }

    expect holes.blocks() == plain.blocks
    for slot in held {
      if slot is some(offset) { client.free(offset) }
    }

    expect holes.blocks() == [whole]
  }
}

// There are as many sizes in each doubling.
fn spread_size(edit rng: random.Rng, smallest: Size, doublings: Size) -> Size {
  low = smallest << rng.below(doublings)
  low + rng.below(low)
}

test "rendering buffers in a tight region get the plain heap's offsets" {
  set_time_limit(120s)
  load = Load { capacity: 4 << 30, alignment: 256, zones: 32, buffers: 2400, rounds: 20_000 }
  compare(load, 1, (edit rng) => spread_size(edit rng, 64 << 10, 7))
}

test "many holes of the same few sizes are given out lowest first" {
  set_time_limit(120s)
  unit = each(1, 12, 1 << 20, 1 << 40)
  load = Load { capacity: 40_000 * unit, alignment: 1, zones: 3, buffers: 1500, rounds: 6000 }
  compare(load, 2, (edit rng) => unit * rng.between(20, 23))
}

// Draws a region of any scale, and the smallest size of buffers that span this many doublings.
fn any_load(doublings: Size) -> (Load, Size) {
  alignment = sim.one_of([1, 2, 3, 12, 255, 256, 257, 1 << 20])
  most_units = ((1 << 56) >> Sim.below(56)) / alignment
  units = max(1, most_units - sim.one_of([0, 1, Sim.below(most_units / 2 + 1)]))
  buffers = 1 + Sim.below(200)
  load = Load {
    capacity: units * alignment,
    alignment,
    zones: 1 + Sim.below(64),
    buffers,
    rounds: 3 * buffers,
  }

  smallest = max(1, (load.capacity / buffers) >> sim.one_of([doublings / 2, Sim.below(40)]))
  (load, min(smallest, 1 << 46))
}

test "generated regions of any scale get the plain heap's offsets" (seed: u32) {
  doublings = 1 + Sim.below(10)
  (load, smallest) = any_load(doublings)
  compare(load, seed, (edit rng) => min(spread_size(edit rng, smallest, doublings), load.capacity))
}

// Draws up to `most` of the blocks in use, with none twice.
fn PlainHeap.any_offsets(self, edit rng: random.Rng, most: Size) -> List<Int> {
  var offsets = @blocks.filter(block => not block.is_free).map(block => Int(block.offset))
  rng.shuffle(edit offsets)
  copy offsets.first_items(rng.below(most + 1))
}

// With one doubling and a large alignment, many sizes and holes tie.
test "swaps of many blocks, in a region of any scale, get the plain heap's offsets" (seed: u32) {
  set_time_limit(120s)
  doublings = 1 + Sim.below(10)
  (load, smallest) = any_load(doublings)
  whole = Block { offset: 0, size: load.capacity, is_free: true }
  var plain = PlainHeap { alignment: load.alignment, blocks: [whole] }, rng = random.new(seed)
  with Heap = holes.new(load.capacity, load.alignment, load.zones) {
    for _ in 0..30 {
      offsets = plain.any_offsets(edit rng, load.buffers / 3 + 1)
      count = rng.below(load.buffers / 2 + 2)
      sizes = List<Int>.filled_by(count, _ => spread_size(edit rng, smallest, doublings))
      run = stepping.replay([:swap(offsets, sizes)], [])
      expect run.outcomes == [plain.swap(offsets, sizes)] and holes.blocks() == plain.blocks
      expect run.turns.all(turn => not turn.step.was_contended)
    }
  }
}

// Expects an outcome to be right for the heap as it is at the call's last step, and applies it.
fn PlainHeap.follow(edit self, request: Request, outcome: Outcome) {
  match (request, outcome) {
    (:allocate(size), :allocated(offset)) => @give(offset, size)
    (:allocate(size), _) => expect outcome == :refused(:no_room) and @allocate(size) is none
    (:free(offset), _) => {
      is_in_use = @is_in_use(offset)
      expect outcome == if is_in_use { :freed } else { :refused(:not_allocated) }
      if is_in_use { @free(offset) }
    }
    (:swap(offsets, sizes), :swapped(placed)) => {
      expect placed.size == sizes.size
      for offset in offsets { @follow(:free(offset), :freed) }
      for at in @largest_first(sizes) { @give(placed[at], sizes[at]) }
    }
    (:swap(offsets, sizes), _) => expect @swap(offsets, sizes) == outcome
    (:shrink(offset, size), _) => expect @shrink(offset, size) == outcome
  }
}

// The heaps of interleavings.tests are too small for a plan to go stale in a bin's tree, or at an
// alignment. Here some calls are far slower than others, and several may free the same offset.
test "calls that overlap in a region of any scale get right answers" (seed: u32) {
  set_time_limit(120s)
  doublings = 1 + Sim.below(10)
  (load, smallest) = any_load(doublings)
  whole = Block { offset: 0, size: load.capacity, is_free: true }
  var plain = PlainHeap { alignment: load.alignment, blocks: [whole] }
  (has_swaps, has_shrinks) = each((false, false), (true, false), (true, true))
  var rng = random.new(seed), calls = List<(Request, Call)?>.filled(8, none)
  with Heap = holes.new(load.capacity, load.alignment, load.zones) {
    for _ in 0..20 * load.rounds {
      edit slot = calls[rng.below(1 + rng.below(calls.size))]
      var (request, call) = slot.take() else {
        request: Request = if has_swaps and rng.below(3) == 0 {
          sizes = List<Int>.filled_by(rng.below(6), _ => spread_size(edit rng, smallest, doublings))
          :swap(plain.any_offsets(edit rng, 4), sizes)
        } else if has_shrinks and rng.below(3) == 0 {
          block = plain.blocks[rng.below(plain.blocks.size)]
          :shrink(block.offset, 1 + rng.below(min(block.size + block.size / 8, load.capacity)))
        } else if rng.below(2 * load.buffers) < plain.blocks.size {
          :free(plain.blocks[rng.below(plain.blocks.size)].offset)
        } else {
          :allocate(spread_size(edit rng, smallest, doublings))
        }

        (request, Call(request))
      }

      _ = call.step()
      if call.outcome() is some(outcome) {
        plain.follow(request, outcome)
      } else {
        slot = (request, call)
      }
    }

    expect holes.blocks() == plain.blocks
  }
}
