// Stops jobs in the middle of their swaps, by a limit on processor time, and panics unless each
// swap happened whole or not at all.

import holes { Block, Client, Heap }
import tasks
import ./support/checks { check }

fn swap_forever(first: [Size], takes_turns: Bool) {
  var client = Client(takes_turns), held = first.map(offset => offset)
  loop {
    for size in [16, 8] { held = client.swap(held, List.filled(held.size, size)) }
  }
}

fn stop_a_job(capacity: Size, count: Size, takes_turns: Bool, limit: Duration) {
  with Heap = holes.new(capacity, alignment: 8, zones: 4) {
    first = Client().swap([], List.filled(count, 8))
    tasks.isolated(
      limits: tasks.Limits { cpu: :total(limit) },
      () => swap_forever(first, takes_turns),
    ) catch tasks.StopReport(report) {
      check(report.reason is :cpu, "the limit stops the job")
    }

    used = holes.blocks().filter(block => not block.is_free)
    check(used.size == count, "the heap has one set of blocks")
    check(used.all(block => block.size == used[0].size), "no swap is half done")

    var cleaner = Client()
    for block in used { cleaner.free(block.offset) }
    check(holes.blocks() == [Block { offset: 0, size: capacity, is_free: true }], "no byte is lost")
  }
}

fn main() {
  for takes_turns in [false, true] {
    for _ in 0..20 { stop_a_job(1 << 20, 10, takes_turns, 50ms) }
  }

  for limit in [50ms, 90ms, 130ms] { stop_a_job(8 << 20, 200_000, false, limit) }
}
