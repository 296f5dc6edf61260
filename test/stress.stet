// Runs real threads on one heap, and panics if a rule breaks.

import cores
import holes { Block, Client, Contention, Heap }
import random
import ./support/checks { check }

const threads = 8
const rounds = 50_000
const max_held = 3
const max_size = 16

// While a thread allocates, fewer than this many blocks are in use, so there are at most this many
// holes. The capacity leaves one of them large enough, and any refusal is wrong.
const max_blocks = threads * max_held
const capacity = 2 * max_blocks * max_size

// Which thread has each byte. A thread signs for a block after it allocates, and off before it
// frees.
type Ledger { owners: List<Int?> = List<Int?>.filled(capacity, none) }

locked port Owners = Ledger { pass }

fn Ledger.pass(edit self, offset: Size, size: Size, from: Int?, to: Int?) {
  for edit owner in @owners[offset..offset + size] {
    if owner != from { panic("a byte was given to two threads") }
    owner = to
  }
}

// Swaps some of the blocks that a thread holds for as many others.
fn swap_some(
  edit client: Client,
  thread: Int,
  edit rng: random.Rng,
  edit held: List<(Size, Size)>,
) {
  given = held.split_off(rng.below(held.size))
  for (offset, size) in given { Owners.pass(offset, size, thread, none) }
  sizes = given.map(_ => rng.between(1, max_size))
  for at, offset in client.swap(given.map(block => block.0), sizes) {
    Owners.pass(offset, sizes[at], none, thread)
    held.push((offset, sizes[at]))
  }
}

// Signs off only the bytes that are cut off, so the ledger notices if the others are given out.
fn shrink_one(
  edit client: Client,
  thread: Int,
  edit rng: random.Rng,
  edit held: List<(Size, Size)>,
) {
  at = rng.below(held.size)
  (offset, size) = held[at]
  kept = rng.between(1, size)
  Owners.pass(offset + kept, size - kept, thread, none)
  client.shrink(offset, kept)
  held[at] = (offset, kept)
}

// Which calls are made besides allocations and frees.
data Mix { has_swaps: Bool, has_shrinks: Bool }

// Allocates and frees at random, and ends with `max_held` blocks in use.
fn churn(edit client: Client, thread: Int, mix: Mix) {
  var rng = random.stream(1, thread), held = List<(Size, Size)>()
  for _ in 0..rounds {
    if held.size == max_held {
      (offset, size) = held.swap_remove(rng.below(max_held))
      Owners.pass(offset, size, thread, none)
      client.free(offset)
    }

    size = rng.between(1, max_size)
    offset = client.allocate(size)
    Owners.pass(offset, size, none, thread)
    held.push((offset, size))
    if mix.has_swaps and rng.below(4) == 0 { swap_some(edit client, thread, edit rng, edit held) }
    if mix.has_shrinks { shrink_one(edit client, thread, edit rng, edit held) }
  }
}

// Ordinary Clients race, while those that take turns seldom overlap with one another.
fn crowded_heap(zones: Int, turn_takers: Int, mix: Mix) {
  with Heap = holes.new(capacity, zones: zones), Owners = Ledger {} {
    cores.each(threads, thread => {
      var client = Client(takes_turns: thread < turn_takers)
      churn(edit client, thread, mix)
      Console.print("{zones} zones, thread {thread}: {client.contention}")
    })

    blocks = holes.blocks()
    check(blocks.count(block => not block.is_free) == max_blocks, "each held block is in use")
    check(blocks.sum(block => block.size) == capacity, "no byte is lost")
    for i in 1..blocks.size {
      check(not (blocks[i - 1].is_free and blocks[i].is_free), "no two free blocks touch")
    }

    free_together(blocks.filter(block => not block.is_free), capacity, turn_takers)
  }
}

// Deals the blocks out in turn, so that each one's neighbors are freed by other threads.
fn free_together(blocks: [Block], region_size: Size, turn_takers: Int) {
  cores.each(threads, thread => {
    var client = Client(takes_turns: thread < turn_takers)
    for i in thread..blocks.size by threads { client.free(blocks[i].offset) }
  })

  whole = Block { offset: 0, size: region_size, is_free: true }
  check(holes.blocks() == [whole], "the region is one hole again")
}

// Fills the largest region to its last byte.
fn largest_heap(turn_takers: Int) {
  count = 1 << 17
  size = (1 << 56) / count
  with Heap = holes.new(1 << 56, zones: 64) {
    cores.each(threads, thread => {
      var client = Client(takes_turns: thread < turn_takers)
      for _ in 0..count / threads { _ = client.allocate(size) }
    })

    blocks = holes.blocks()
    check(blocks.size == count and blocks.all(block => not block.is_free), "the region is full")
    free_together(blocks, 1 << 56, turn_takers)
  }
}

// Fills the largest region with buffers for the worst case. Then each is shrunk twice, by another
// thread than its neighbors are.
fn shrink_together(turn_takers: Int) {
  count = 1 << 17
  size = (1 << 56) / count
  with Heap = holes.new(1 << 56, zones: 64) {
    var loader = Client()
    for _ in 0..count { _ = loader.allocate(size) }
    cores.each(threads, thread => {
      var client = Client(takes_turns: thread < turn_takers)
      for i in thread..count by threads {
        for kept in [size / 2, i + 1] { client.shrink(i * size, kept) }
      }

      check(client.contention == Contention {}, "shrinks of different blocks repeat no work")
    })

    expected = List.filled_by(count, i => i).flat_map(i => [
      Block { offset: i * size, size: i + 1, is_free: false },
      Block { offset: i * size + i + 1, size: size - i - 1, is_free: true },
    ])

    check(holes.blocks() == expected, "each block is where it was, with one hole after it")
    free_together(expected.filter(block => not block.is_free), 1 << 56, turn_takers)
  }
}

fn main() {
  for turn_takers in [0, threads / 2, threads] {
    for zones in [1, 5, 64] {
      for (has_swaps, has_shrinks) in [(false, false), (true, false), (true, true)] {
        crowded_heap(zones, turn_takers, Mix { has_swaps, has_shrinks })
      }
    }

    largest_heap(turn_takers)
    shrink_together(turn_takers)
  }
}
