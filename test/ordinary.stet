// Runs ordinary Clients on real threads, while another thread holds the locks that are for taking
// turns. A Client that took any part in turns would be stuck until those were let go.

import cores
import holes { Block, Client, Heap, Refusal }
import queue
import shared_memory

const mib = 1 << 20

// Only a failure takes this long.
const patience = 30s

// Runs `work` on each of `threads` threads. The heap has 32 zones and this many bins, and the two
// keys after theirs are for turns.
fn while_turns_are_locked(bins: Int, threads: Int, work: concurrent fn(Int) fails Refusal) {
  // These need no lock, so the holder can use them inside its `atomic` block.
  is_held = shared_memory.new_words(1) else panic("there is room for a number")
  finished = shared_memory.new_words(1) else panic("there is room for a number")
  deadline = Clock.monotonic() + patience
  cores.each(threads + 1, thread => if thread == threads {
    atomic Heap[32 + bins, 33 + bins] {
      is_held.set(0, 1)
      while finished.get(0) < threads {
        if Clock.monotonic() > deadline { panic("an ordinary Client is waiting for a turn") }
      }
    }
  } else {
    while is_held.get(0) == 0 {}
    work(thread) catch refusal { panic("a call was refused: {refusal}") }
    _ = finished.add(0, 1)
  })
}

fn expect_one_hole(size: Size) {
  if holes.blocks() != [Block { offset: 0, size, is_free: true }] { panic("a byte was lost") }
}

fn one_block_again_and_again() {
  with Heap = holes.new(1024) {
    while_turns_are_locked(bins: 11, threads: 1, _ => {
      var client = Client()
      for _ in 0..100 {
        if client.allocate(8) != 0 { panic("the block is at the start of the only hole") }
        client.shrink(0, 4)
        client.free(0)
        _ = client.swap(client.swap([], [8, 8]), [])
      }
    })

    expect_one_hole(1024)
  }
}

locked port Sets = queue.Queue<List<Size>> { handle }

fn sets(take request: queue.Request<List<Size>>) -> queue.Response<List<Size>> {
  Sets.handle(request)
}

// Gets eight buffers. After a refusal, it gives back those that it has and starts again.
fn load_set(edit client: Client) -> List<Size> {
  var set = List<Size>()
  while set.size < 8 {
    set.push(client.allocate(mib) catch :no_room {
      while set.pop() is some(offset) { client.free(offset) }
      continue
    })
  }

  set
}

// The region has no room for a second set, so the loader needs each of the other thread's frees.
fn loader_and_freer() {
  with Heap = holes.new(15 * mib, alignment: 256), Sets = queue.Queue<List<Size>>.new(1) {
    while_turns_are_locked(bins: 16, threads: 2, thread => {
      var client = Client()
      for _ in 0..6000 {
        if thread == 0 {
          if not queue.put(sets, load_set(edit client)) { panic("the queue is open") }
        } else {
          :ok(set) = queue.pop(sets) else panic("every set is handed over")
          for offset in set { client.free(offset) }
        }
      }
    })

    expect_one_hole(15 * mib)
  }
}

fn main() {
  one_block_again_and_again()
  loader_and_freer()
}
