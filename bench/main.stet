// Times threads that keep replacing buffers of 64 KiB to 4 MiB in a region that's about 85% full.

import cores
import holes { Client, Heap }
import random

const buffers = 2000
const capacity = 5_000_000_000
const replacements = 2_000_000

locked port Totals = Tally { add, text }

type Tally { repeats: Int = 0, refusals: Int = 0 }

fn Tally.add(edit self, counts: holes.Contention, refusals: Int) {
  @repeats += counts.holes_lost + counts.holes_missed + counts.neighbors_changed
  @refusals += refusals
}

fn Tally.text(self) -> Text { "{@repeats} repeats, {@refusals} refusals" }

fn replace_buffers(thread: Int, threads: Int) {
  var client = Client(), rng = random.stream(1, thread), refusals = 0
  var held = List<Size?>.filled(buffers / threads, none)
  for _ in 0..replacements / threads {
    edit slot = held[rng.below(held.size)]
    if slot.take() is some(offset) { client.free(offset) }
    slot = client.allocate(rng.between(64 << 10, 4 << 20)) catch :no_room {
      refusals += 1
      continue
    }
  }

  Totals.add(client.contention, refusals)
}

fn main() {
  for threads in [1, 2, 4] {
    with Heap = holes.new(capacity, alignment: 256), Totals = Tally {} {
      start = Clock.monotonic()
      cores.each(threads, thread => replace_buffers(thread, threads))
      calls_per_second = 2 * replacements * 1_000_000 / (Clock.monotonic() - start).micros()
      Console.print("threads: {threads}, {calls_per_second.with_commas()} calls/s, {Totals.text()}")
    }
  }
}
