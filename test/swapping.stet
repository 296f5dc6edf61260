// Runs large swaps, alone and beside real threads, and panics if a rule breaks.

import cores
import holes { Block, Client, Heap }
import random
import shared_memory
import sorted { SortedMap }
import ./support/checks { check, retries_in }

const mib = 1 << 20

// The end of each block in use, by its start. A thread signs for a block after it gets it, and off
// before it gives it back.
type Ledger { ends: SortedMap<Int, Int> = SortedMap.new() }

locked port Owners = Ledger { sign_for, sign_off }

fn Ledger.sign_for(edit self, offset: Int, size: Int) {
  below = @ends.iter().less_than(offset + size).descending().first()?.value else 0
  check(below <= offset, "no two blocks in use share a byte")
  _ = @ends.put(offset, offset + size)
}

fn Ledger.sign_off(edit self, offset: Int) { _ = @ends.remove(offset) }

// Swaps 1,000 buffers for as many others, 200 times.
fn keep_resizing(keeps_ledger: Bool) {
  sizes = List.filled(1000, mib)
  var client = Client(), held = List<Size>()
  for _ in 0..=200 {
    if keeps_ledger {
      for offset in held { Owners.sign_off(offset) }
    }

    before = retries_in(client.contention)
    held = client.swap(held, sizes)
    check(retries_in(client.contention) - before <= 3, "a swap counts three at most")
    if keeps_ledger {
      for offset in held { Owners.sign_for(offset, mib) }
    }
  }

  if keeps_ledger {
    for offset in held { Owners.sign_off(offset) }
  }

  _ = client.swap(held, [])
  Console.print("200 swaps beside three threads: {client.contention}")
}

// Replaces buffers of 64 KiB to 8 MiB. They're few enough to leave room for the first set.
fn keep_replacing(thread: Int, keeps_ledger: Bool, is_over: fn() -> Bool) {
  var client = Client(), rng = random.stream(1, thread), held = List<Size>()
  while not is_over() or not held.is_empty() {
    if held.size == 50 or is_over() and not held.is_empty() {
      offset = held.swap_remove(rng.below(held.size))
      if keeps_ledger { Owners.sign_off(offset) }
      client.free(offset)
    } else {
      low = (64 << 10) << rng.below(7)
      size = low + rng.below(low)
      offset = client.allocate(size)
      if keeps_ledger { Owners.sign_for(offset, size) }
      held.push(offset)
    }
  }
}

// The ledger's lock slows the threads down, so this is also run without it.
fn resize_beside_busy_threads(keeps_ledger: Bool) {
  is_over = shared_memory.new_words(1) else panic("there is room for a number")
  with Heap = holes.new(4 << 30, alignment: 256, zones: 32), Owners = Ledger {} {
    cores.each(4, thread => {
      if thread == 0 {
        keep_resizing(keeps_ledger) catch refusal { panic("a swap was refused: {refusal}") }
        is_over.set(0, 1)
      } else {
        keep_replacing(thread, keeps_ledger, () => is_over.get(0) == 1)
      }
    })

    check(holes.blocks() == [Block { offset: 0, size: 4 << 30, is_free: true }], "no byte is lost")
  }
}

// In `touching`, each block that's given back has a hole beside it, and they all merge into one. In
// the others, the holes are apart from those blocks. In `passed_over`, every size fits every hole
// and no two sizes are alike, so a search that started afresh would pass all the holes it had
// taken.
type Shape = touching | apart | passed_over

// Swaps this many blocks for as many others, among as many holes, and returns how long that took.
fn time_large_swap(shape: Shape, count: Int) -> Duration {
  with Heap = holes.new(1 << 50, zones: 64) {
    var client = Client(), rng = random.new(1), given = List<Size>(), gaps = List<Size>()
    for _ in 0..count {
      given.push(client.allocate(if shape is :passed_over { 1 } else { rng.between(1, mib) }))
      if shape is not :touching { _ = client.allocate(1) }
      gaps.push(
        client.allocate(if shape is :passed_over { 2 * count } else { rng.between(1, mib) })
      )
      if shape is not :touching { _ = client.allocate(1) }
    }

    for offset in gaps { client.free(offset) }
    rng.shuffle(edit given)
    sizes = List<Int>.filled_by(count, i => if shape is :passed_over {
      count + i
    } else {
      rng.between(1, mib)
    })

    start = Clock.monotonic()
    placed = client.swap(given, sizes)
    took = Clock.monotonic() - start

    in_use =
      Map.of(holes.blocks().filter(block => not block.is_free), block => (block.offset, block.size))
    check(
      in_use.size == if shape is :touching { count } else { 3 * count },
      "the old blocks are gone",
    )
    for at, offset in placed {
      check(in_use.get(offset) == sizes[at], "each block has its size")
    }

    check(retries_in(client.contention) == 0, "a swap that runs alone counts nothing")
    took
  }
}

fn main() {
  for keeps_ledger in [true, false] { resize_beside_busy_threads(keeps_ledger) }
  for shape in Shape.all {
    took = time_large_swap(shape, 10_000)
    Console.print("10,000 blocks, {shape.name}: {took}")
    check(took < 1s, "a swap of 10,000 blocks takes well under a second")
  }
}
