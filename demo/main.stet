// Four threads render into one region that can't hold all of their buffers at once. Then a race
// between two frees and an allocation is replayed, a step at a time.

import cores
import holes { Client, Heap }
import holes/stepping

const mib = 1 << 20

// Each frame needs a new buffer, while the last frame's is still being shown.
fn render(thread: Int) {
  var client = Client(), shown: Size? = none, skipped = 0
  for frame in 0..1000 {
    buffer: Size? = client.allocate((1 + (frame + thread) % 8) * mib) catch :no_room { none }
    if buffer is none { skipped += 1 }
    if shown is some(offset) { client.free(offset) }
    shown = buffer
  }

  if shown is some(offset) { client.free(offset) }
  Console.print("thread {thread} skipped {skipped} frames, with {client.contention}")
}

// Draws a character for each `scale` bytes.
fn picture(scale: Int) -> Text {
  parts =
    holes.blocks().map(block => (if block.is_free { "." } else { "#" }).repeat(block.size / scale))
  "|{parts.join("|")}|"
}

fn replay_a_race() {
  with Heap = holes.new(64, alignment: 8, zones: 4) {
    var client = Client()
    for size in [16, 16, 32] { _ = client.allocate(size) }
    Console.print(picture(2))

    // Both frees make their plans before either merges, and the allocation looks too early.
    run = stepping.replay([:free(0), :free(16), :allocate(24)], [0, 0, 1, 1, 2, 2, 0, 1])
    for turn in run.turns { Console.print("call {turn.call}: {turn.step}") }
    Console.print("{picture(2)} {run.outcomes}")
  }
}

fn main() {
  with Heap = holes.new(48 * mib, alignment: 256) {
    cores.each(4, render)
    Console.print("{picture(mib)}\n")
  }

  replay_a_race()
}
