// Times ordinary Clients on ever more threads, which do nothing but allocate and free 4 KiB in an
// empty heap. Each run makes eight million calls in all.

import cores
import holes { Client, Heap }

const calls = 8_000_000

fn main() {
  // Stet starts at most 256 threads.
  for threads in [4, 16, 64, 128, 192, 256] {
    with Heap = holes.new(1 << 30, alignment: 256) {
      start = Clock.monotonic()
      cores.each(threads, _ => {
        var client = Client()
        for _ in 0..calls / 2 / threads { client.free(client.allocate(4 << 10)) }
      })

      Console.print("{threads} threads: {(Clock.monotonic() - start).ms()} ms")
    }
  }
}
