# holes
This package lets several threads share one region of memory that's too tight to divide into private pools, such as the space for a renderer's large buffers. It keeps a *heap*, which records which bytes are in use. A thread asks for some bytes, gets their offset, and later gives them back. The package never touches the region, so that can be a file or a GPU's memory, and all of its bytes can be used.

- A *block* is a run of bytes that has been given out. Its offset is the position of its first byte.
- A *hole* is a run of free bytes. An allocation splits a block off a hole, and a freed block merges with the holes beside it.
- A *zone* is a range of the region's addresses. It records the size of each block or hole that starts or ends there.
- A *bin* lists the holes whose sizes are between one power of two and the next.

Each zone and each bin has its own lock, so threads can change different parts of the heap at the same time.

## Getting started
1. In your project, run `stet add DIR local/holes`, where DIR is the path of the folder that has this README.md.
2. That command ends with `NOT TRUSTED`, because Stet lets only a trusted package hold several locks at once. To trust this one, write `trusted` at the end of the `package local/holes` line in your package.stet. It uses no files, network or clock, and only `holes.new` uses `Random`.
3. Save this program as src/main.stet, and run `stet run src/main.stet`.

```stet
import cores
import local/holes { Client, Heap }

const mib = 1 << 20

fn main() {
  with Heap = holes.new(64 * mib, alignment: 256) {
    // Four threads each take a block. Which thread gets which offset varies from run to run.
    offsets = cores.map(List.filled(4, 8 * mib), size => {
      var client = Client()  // Each thread has its own.
      client.allocate(size)
    })

    Console.print("The blocks are at {offsets.sorted()}.")

    // Any thread can free any block.
    cores.each(4, thread => {
      var client = Client()
      client.free(offsets[thread])
    })

    Console.print("Now the heap is {holes.blocks()}.")
  }
}
```
```text
The blocks are at [0, 8388608, 16777216, 25165824].
Now the heap is [Block { offset: 0, size: 67108864, is_free: true }].
```

For a longer example, run `stet build demo/main.stet -o tmp/demo && tmp/demo` in this folder.

## The calls
| Call | What it does |
|-|-|
| `holes.new(capacity, alignment = 1, zones = 32)` | It makes a heap of 1 to 2^56 bytes, with 1 to 64 zones. The alignment has to be a positive divisor of the capacity. |
| `Client(takes_turns = false)` | It makes a thread's way into the heap. A Client is *ordinary* unless it asks to take turns, and stays that kind for life. |
| `client.allocate(size)` | It returns the offset of a new block, or fails with `:bad_size` or `:no_room`. |
| `client.free(offset)` | It frees any thread's block, or fails with `:not_allocated`. |
| `client.shrink(offset, size)` | It cuts any thread's block short, or fails with `:bad_size`, `:not_allocated` or `:too_large`. |
| `client.swap(offsets, sizes)` | It gives back the blocks at `offsets` and returns the offsets of new ones, or fails with `:bad_size`, `:not_allocated` or `:no_room`. |
| `client.contention` | It counts the times that this Client had to repeat work because of another, as `holes_lost`, `holes_missed` and `neighbors_changed`. It doesn't count waits. |
| `holes.blocks()` | It lists every block and hole as of one moment. |

Every size is rounded up to the alignment. An allocation that runs alone gets the start of the smallest hole that fits, and the lowest of those that tie. One that overlaps other calls may get another hole that fits.

## Warnings
**Never free a block twice.** A stale offset in a free, a swap or a shrink is refused only until another block starts there. After that the call frees or shrinks the new block, which may be another thread's, and its bytes can be given out again while that thread is still using them. The heap can't tell this from a plain offset, so you have to avoid it.

**A call that's cut off has happened whole or not at all, and its caller isn't told which.** A limit on a job's processor time or memory can stop a call before or after it makes its change. The heap stays sound, and other threads can go on using it.
- **Don't use the offsets that such a call was giving back,** even to free them in a cleanup, since they may be stale. Nor may you use the bytes that a shrink was cutting off.
- **Blocks can stay in use with no owner.** Those are the new blocks if the call happened, and the old ones if it didn't. `holes.blocks()` lists them, but can't say whose a block is, so free them only once you've accounted for every other block.

**A Client or a stepping Call works only with the heap that it was made for.** On any other, even one with the same layout, it panics and changes nothing. A copy of a heap counts as the same heap, so call `holes.new` for each one that you want kept apart. Heaps are told apart by 64 random bits, so a test that provides its own `Random` mustn't give two heaps the same ones.

**The heap's own memory doesn't shrink after a peak.** Its tables keep their largest size until the heap is dropped. That's small for thousands of buffers. But after a peak of two million blocks, an empty heap holds about 110 MB, and `blocks` takes about 0.1 s, holding up splits and merges while it copies the tables.

## Shrinking a block
A shrink gives back the end of a block. The block keeps its offset, so its contents stay where they are, and the bytes that it keeps are never free. It needs no room, so it works on a full heap.

```stet
offset = client.allocate(8 << 20)  // This is enough for the worst case.
client.shrink(offset, 3 << 20)     // The other 5 MiB can be given out at once.
```

The bytes that are cut off become a hole, or join the one that follows the block. If the rounded size is the block's own, the call succeeds and changes nothing. A refusal gives the first reason that applies: `:bad_size` if the size is below 1, `:not_allocated` if the offset starts no block in use, and `:too_large` if the size is more than the block has.

On one thread, shrinking 5,000 buffers takes about 1 ms, and two million take about 3 s.

## Swapping a set
A swap replaces one set of blocks with another, all at once. No other thread can take the bytes in between or see part of the change, and after a refusal the old blocks are as they were. Either list may be empty, and neither has a limit. The new blocks are like any others.

```stet
var targets = client.swap([], [8 << 20, 2 << 20])  // This takes both or neither.
targets = client.swap(targets, [18 << 20, 4 << 20]) catch :no_room { targets }  // This resizes, or keeps the old set.
```

A swap follows this *placing rule*. The blocks that are given back count as free, merged with each other and with the holes beside them. The rounded sizes are placed largest first, with equal ones in the order listed, and each gets the hole that a lone allocation then would. A swap that overlaps other calls may get other holes that fit.

- **Contents aren't kept.** The new blocks may overlap the old ones, and nothing is copied.
- **The rule can refuse a set that another arrangement would fit.** With holes of 48 and 32 bytes, the sizes 24, 24, 16 and 16 are refused, since the first 24 takes the smaller hole.
- **A refusal gives the first reason that applies:** `:bad_size` if a size is below 1, `:not_allocated` if an offset starts no block in use or is listed twice, and `:no_room` if the rule leaves a size without a hole. Losing a race is never a reason.
- **A swap can hold up every other call.** It does so for a last look before `:no_room`, and for a final try, which settles it once it has had to repeat work three times. A large swap beside busy threads usually gets that far. Otherwise it locks only what the same frees and allocations would.

Swapping 10,000 blocks for 10,000 others, among as many holes, takes about 10 ms, and a million take about 2.5 s.

## Stepping
A call is a series of *steps*, each of which is one holding of locks. It looks around one lock at a time, and makes a plan. Its last step takes the locks that the plan needs, checks that the plan still holds, and makes the whole change. If it doesn't hold, the call starts again. Zones are always locked first, by address, and then bins, by size. An allocation that finds no hole searches once more before it's refused, holding every bin that could serve it.

To test an interleaving, `stepping.replay` runs those same steps on one thread, in an order that you choose. Each item of the schedule says which call takes its next step, and the calls that remain then finish in turn.

```stet
import local/holes { Heap }
import local/holes/stepping

fn main() {
  with Heap = holes.new(64, alignment: 8, zones: 4) {
    // Both calls choose the only hole, and call 1 gets to it first.
    run = stepping.replay([:allocate(32), :allocate(32)], [0, 0, 1, 1, 1, 0])
    for turn in run.turns { Console.print("{turn.call}: {turn.step}") }
    Console.print("{run.outcomes}")
  }
}
```
```text
0: search [bin 2]
0: search [bin 3]
1: search [bin 2]
1: search [bin 3]
1: split [zone 0, zone 2, zone 3, bin 2, bin 3]
0: split [zone 0, zone 2, zone 3, bin 2, bin 3] (contended)
0: search [bin 2]
0: split [zone 2, zone 3, bin 2]
[allocated(32), allocated(0)]
```

A request is `:allocate(size)`, `:free(offset)`, `:shrink(offset, size)` or `:swap(offsets, sizes)`. Its outcome is `:allocated(offset)`, `:freed`, `:shrunk`, `:swapped(new_offsets)` or `:refused(reason)`. Requests, outcomes, turns and replays can all be printed. To decide the order as you go, make a `stepping.Call` for each request, and call its `step`.

A replay fails with a `BadSchedule` if its schedule names a call that has finished or doesn't exist, and `position` says which item that was. A call that needs no steps has finished. The calls that had finished stay done, and the others have changed nothing. `outcomes` has each request's outcome, in order, with none for a call that hadn't finished.

## Taking turns
An ordinary Client waits only for the locks that it needs, and is never held back on purpose. But threads that do little but call the heap spend most of their time fetching each other's cache lines. If each uses `Client(takes_turns: true)`, one runs for about 5 ms while the others wait between calls, with no zone or bin locked. In the benchmark below, they get about twice as much done. **A call can then be held back for 20 ms, and sometimes 50 ms.** That's with up to 16 threads on four cores, and with 64 a wait can reach 80 ms.

- **Ask for turns** if several threads call flat out, and only their total time matters. It gains nothing on one thread, or if they all do more than about 0.4 µs of other work for each call.
- **Don't ask in a thread that retries when it's refused.** It can hold back the very frees that it's waiting for.
- **Don't ask in a thread that has a frame to finish.** One wait can be longer than the frame.

Both kinds can share a heap and each other's blocks, and those that take turns wait only for one another. A shrink, or a swap of any size, counts as one call. NOTES.md has the finer rules.

## Speed
bench/main.stet keeps replacing some 2,000 buffers of 64 KiB to 8 MiB in a region of 4 GiB. To run it, use `stet build bench/main.stet -o tmp/bench && tmp/bench render 4 turns`. These times are for 20 million calls in all. Each is the median of eight runs on a busy four-core virtual machine, where one run can take twice as long as another, so the times for one thread don't tell the kinds apart.

| Threads | 1 | 2 | 4 | 8 |
|-|-|-|-|-|
| 83% full, ordinary | 3.2 s | 9.4 s | 11.4 s | 11.8 s |
| 83% full, taking turns | 2.7 s | 5.8 s | 5.3 s | 8.0 s |
| 93% full, ordinary | 3.2 s | 9.4 s | 10.9 s | 11.8 s |
| 93% full, taking turns | 3.5 s | 6.0 s | 5.8 s | 7.5 s |
| The whole program's peak memory | 1.9 MB | 2.0 MB | 2.2 MB | 2.7 MB |

At 93%, one request in 110 is refused. One thread is faster because Stet then skips its locks. When several take turns, over half of the running thread's time goes to locks, and waiting keeps about one more core busy.

**On four cores, keep to about 128 threads that call the heap flat out.** With more, the same work takes up to several times as long, and varies widely. In bench/crowd.stet, ordinary Clients make eight million calls in all, allocating and freeing 4 KiB in an empty heap of 1 GiB. These are the fastest and slowest of eight runs, but 256 threads can take as long as 25 s. To measure your own machine, run `stet build bench/crowd.stet -o tmp/crowd && tmp/crowd`.

| Threads | 4 | 16 | 64 | 128 | 192 | 256 |
|-|-|-|-|-|-|-|
| Fastest | 3.1 s | 1.5 s | 1.1 s | 1.1 s | 1.3 s | 2.1 s |
| Slowest | 4.8 s | 2.2 s | 1.5 s | 2.3 s | 5.7 s | 8.9 s |

## What's proved, and what's tested
It's **proved** that, in any order of the calls' steps, no byte is lost or is in two blocks at once, and no two holes touch. An allocation is refused for lack of room only if no hole fits it, a refused call changes no block, a shrink never moves its block, and a swap happens whole or not at all. It's also proved that an ordinary Client never waits for a turn.

The proofs about bytes assume that no thread sees a step half done. That the locks ensure this is **only tested**. It's also only tested that every call finishes without a panic, that each size gets the smallest hole that fits, that a swap is right to find no room, and that turns are fair. Avoiding deadlock is left to Stet's runtime. The rest of this page has the details.

### Proved about the whole heap
These hold for every layout and any number of calls, and are about the steps that threads really run.
- `holes.new` uses the capacity, alignment and number of zones that are asked for, and refuses only those that the table of calls rules out.
- A new block is the request rounded up to the alignment, lies in the region, and shares no byte with a block that's in use.
- A block stays in use until a free or a swap of its offset succeeds. Until then, only a shrink of its offset takes bytes from it.
- Each byte is in a block or a hole, and when no block is in use the region is one hole.
- After any step, no two holes touch, and the bins list every hole once and nothing else.
- An allocation is refused with `:no_room` only if no run of unused bytes is long enough, at the call's last step. Any other refusal is true at the call's last step too, and is the first that applies, except that a swap's `:no_room` is only tested. A refused call changes no block.
- A shrink never moves its block or frees the bytes that it keeps, and is never refused for lack of room. If it succeeds, the block has the rounded size and hasn't grown, and no other block has changed.
- A swap happens whole or not at all, in its last step. If it succeeds, the blocks that it gave back are gone, each size has its own new block at the offset returned for it, and no other block has changed.

Those proofs rely on these things, which they don't prove:
- **A step holds its locks throughout.** That's only tested.
- **No call panics or loops forever.** That's only tested. A swap checks each free and allocation again as it makes it, and would panic if its plan were wrong.
- **The public calls use the steps rightly.** It's only tested that `holes.new` returns the empty heap that the proofs start from, that `allocate` and `free` each make their request just once, and that stepping passes requests and outcomes on unchanged.
- **Each Client and Call was made for this heap.** That's checked on every call, by the layout and the heap's random number.
- **Stet's own libraries keep their claims.**

### Proved about locks and waiting
- An allocation, a free or a shrink plans to lock only the zones at the edges of what it changes, and the bins of the holes that it changes. It lists them in the one fixed order, as does the last search before `:no_room`. The step that makes its change touches only zones and bins that it has locked.
- A swap adds at most three to its Client's counts, and once it has counted three, its next step is its last.
- An ordinary Client never waits for a turn, whatever other Clients do, and those that take turns never hear of its calls. `Client()` makes an ordinary one, and no call changes a Client's kind. A stepping Call never waits for a turn either.
- A Client that takes turns waits for one only before every 32nd call. It doesn't wait then if, in the meantime, no other such Client has finished 32 calls or begun a turn.
- A wait for a turn is limited to some 500 pauses, each a fixed amount of work that takes about 0.1 ms. That isn't a limit in seconds, and it leaves out time spent asleep behind other Clients that are waiting.

### Only tested
- A call takes the locks that it planned and no others, and a swap takes the right ones. That the last search, a swap and `blocks` touch only what they've locked is also checked as they run, with a panic if it's broken.
- A lone allocation gets the smallest hole that fits, and a swap follows the placing rule. Only the choice within one bin is proved.
- A swap that's cut off by a limit on processor time has happened whole or not at all. Other calls and limits have no such test, and rest on Stet never stopping a step that holds locks to make a change.
- `blocks` lists the heap as it is, and `contention` counts what it should.
- A replay follows its schedule and gives each finished call's outcome, even when it fails. Only that it has an item for each request is proved.
- Turns are shared fairly, and nobody goes on waiting for a Client that's refused in more than 3 of each 32 calls.

The tests try every interleaving of two allocations, frees or shrinks on a heap of five bytes, and of three on three bytes. They do the same for a small swap beside one of those on four bytes, or beside another swap on three. They compare the heap with a plain model after each step, as they do in longer generated runs. Regions of up to 2^56 bytes are compared with a plain list of blocks. Both kinds of Client race on simulated cores and on eight real threads, and a real thread holds locks to see which ones each step waits for. This page's examples are run in a new project that adds the package.
