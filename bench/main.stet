// Times threads that keep replacing buffers in one tight region. With no arguments it runs every
// load on 1, 2, 4 and 8 threads, with each kind of Client. `bench render 4 ordinary` or
// `bench render 4 turns` runs just one.

import cores
import holes { Client, Heap }
import random

// Sizes start at `smallest`, with as many in each doubling. `work` is how many rounds of arithmetic
// a thread does on each buffer, at about a nanosecond each.
table Load | capacity: Int | alignment: Int | buffers: Int | smallest: Int | doublings: Int
    | work: Int | calls: Int {
  render | 4 << 30     | 256 | 2000      | 64 << 10 | 7 | 0      | 20_000_000
  tight  | 4 << 30     | 256 | 2300      | 64 << 10 | 7 | 0      | 20_000_000
  busy   | 4 << 30     | 256 | 2000      | 64 << 10 | 7 | 1000   | 2_000_000
  slow   | 4 << 30     | 256 | 2000      | 64 << 10 | 7 | 10_000 | 400_000
  tiny   | 192         | 1   | 8         | 4        | 3 | 0      | 4_000_000
  crumbs | 120_000_000 | 12  | 1_000_000 | 16       | 4 | 0      | 8_000_000
}

type Kind = ordinary | turns

locked port Totals = Tally { add, text }

// On one thread, `checksum` shows whether two builds gave out the same offsets.
type Tally { repeats: Int = 0, refusals: Int = 0, bytes_held: Int = 0, checksum: u64 = 0 }

fn Tally.add(edit self, other: Tally) {
  @repeats += other.repeats
  @refusals += other.refusals
  @bytes_held += other.bytes_held
  @checksum ^= other.checksum
}

fn Tally.text(self, load: Load) -> Text {
  full = "{100 * @bytes_held / load.capacity}% full"
  "{full}, {@refusals} refusals, {@repeats} repeats, checksum {@checksum.hex(16)}"
}

fn mix(checksum: u64, n: Int) -> u64 { (checksum ^ u64(n)).rotate_left(5) *% 0x9e37_79b9_7f4a_7c15 }

fn replace_buffers(load: Load, kind: Kind, thread: Int, threads: Int) {
  var client = Client(takes_turns: kind is :turns), rng = random.stream(1, thread), tally = Tally {}
  var held = List<(Size, Size)?>.filled(load.buffers / threads, none)
  for _ in 0..load.calls / 2 / threads {
    edit slot = held[rng.below(held.size)]
    if slot.take() is some((offset, _)) { client.free(offset) }
    low = load.smallest << rng.below(load.doublings)
    size = low + rng.below(low)
    offset = client.allocate(size) catch :no_room {
      tally.refusals += 1
      continue
    }

    slot = (offset, size)
    for _ in 0..=load.work { tally.checksum = mix(tally.checksum, offset) }
  }

  counts = client.contention
  tally.repeats = counts.holes_lost + counts.holes_missed + counts.neighbors_changed
  tally.bytes_held = held.sum(slot => slot?.1 else 0)
  Totals.add(tally)
}

fn time(load: Load, threads: Int, kind: Kind) {
  with Heap = holes.new(load.capacity, load.alignment), Totals = Tally {} {
    start = Clock.monotonic()
    cores.each(threads, thread => replace_buffers(load, kind, thread, threads))
    took = (Clock.monotonic() - start).ms()
    Console.print("{load.name} on {threads}, {kind.name}: {took} ms, {Totals.text(load)}")
  }
}

fn main() -> u8 {
  match Env.args() {
    [] => for load in Load.all {
      for kind in Kind.all {
        for threads in [1, 2, 4, 8] { time(load, threads, kind) }
      }
    }
    [name, count, kind_name]
      if Load.from_name(name) is some(load)
        and count.to_int() is some(threads)
        and 1 <= threads <= 8
        and Kind.from_name(kind_name) is some(kind) => time(load, threads, kind)
    else => {
      Log.line("usage: bench [LOAD THREADS ordinary|turns]")
      return 2
    }
  }

  0
}
