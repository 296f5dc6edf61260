# holes
One heap of variable-size blocks that several threads allocate from and free to at once, for a region that's too tight to divide into private pools. It gives out offsets and never touches the region, so that can be a file or a GPU's memory, and all of its bytes can be used.

Add it with `stet add DIR local/holes`, and write `trusted` at the end of its line in your package.stet. Only a trusted package may hold several locks at once. It uses no files, network or clock, and only `holes.new` uses `Random`.

```stet
import cores
import local/holes { Client, Heap }

fn main() {
  with Heap = holes.new(1 << 30, alignment: 256) {
    cores.each(4, thread => {
      var client = Client()  // Each thread has its own.
      offset = client.allocate(8 << 20)
      client.free(offset)
      Console.print("thread {thread} had offset {offset}, with {client.contention}")
    })
  }
}
```

| Call | What it does |
|-|-|
| `holes.new(capacity, alignment = 1, zones = 32)` | Makes a heap of 1 to 2^56 bytes, with 1 to 64 zones. The alignment has to be a positive divisor of the capacity. |
| `Client(takes_turns = false)` | Makes a thread's way into the heap. It's an ordinary Client unless it asks to take turns (see below), and stays that kind for life. |
| `client.allocate(size)` | Returns the offset of a new block, or fails with `:no_room` or `:bad_size`. |
| `client.free(offset)` | Frees any thread's block, or fails with `:not_allocated`. |
| `client.shrink(offset, size)` | Cuts any thread's block short where it stands (see below). It fails with `:bad_size`, `:not_allocated` or `:too_large`. |
| `client.swap(offsets, sizes)` | Gives back the blocks at `offsets` and returns the offsets of new ones, all or none (see below). It fails with `:bad_size`, `:not_allocated` or `:no_room`. |
| `client.contention` | Counts the times that this client had to repeat work because of another: `holes_lost`, `holes_missed` and `neighbors_changed`. Waits aren't counted. |
| `holes.blocks()` | Lists every block and hole as of one moment. |

A block is its request rounded up to the alignment. An allocation that runs alone gets the start of the smallest hole that fits, and the lowest of those that tie. One that overlaps other calls may get another hole that fits.

**Never free a block twice.** A stale free, or a stale offset in a swap or a shrink, is refused only until another block starts at that offset. After that it frees or shrinks the new block, which may be another thread's, and those bytes can be given out again while that thread is still using them. The heap can't tell from a plain offset, so the caller has to avoid this.

**A call that's cut off has happened whole or not at all, and its caller isn't told which.** A limit on a job's processor time or memory can stop a call before it has made its change, or after that and before it returns. The heap stays sound, and other threads can go on using it.
- **Don't use the offsets that such a call was giving back,** even to free them in a cleanup. If the free or the swap happened, they're stale. Nor may you use the bytes that a shrink was cutting off.
- **Blocks can stay in use with no owner.** Those are the new blocks if the call happened, since their offsets were never returned, and the old ones if it didn't. `holes.blocks()` lists them, but can't say whose a block is. So free them only once you've accounted for every other block.

**A Client or a stepping Call works only with the heap that it was made for.** On any other, even one with the same layout, it panics and changes nothing. A copy of a heap counts as the same heap, so call `holes.new` for each one that you want kept apart. Heaps are told apart by 64 random bits, so a test that provides its own `Random` mustn't give two heaps the same ones.

**The heap's own memory doesn't shrink after a peak.** Its tables keep the size that they needed for the most blocks, until the heap is dropped. That's small for thousands of buffers. But after two million blocks had come and gone, an empty heap still held about 110 MB, and `blocks` took about 0.1 s to list it, holding up splits and merges while it copied the tables.

demo/main.stet is a longer example: `stet build demo/main.stet -o tmp/demo && tmp/demo`.

## Shrinking a block
A shrink gives back the end of a block. The block keeps its offset, so its contents stay where they are, and the bytes that it keeps are never free. It needs no room, so it works on a full heap.

```stet
offset = client.allocate(8 << 20)  // Enough for the worst case.
client.shrink(offset, 3 << 20)     // The other 5 MiB can be given out at once.
```

- **The size is rounded up,** as an allocation's is. If that's what the block already has, the call succeeds and changes nothing.
- **The bytes that are cut off become a hole,** or join the one that follows the block.
- **A refusal changes nothing, and gives the first reason that applies:** `:bad_size` if the size is below 1, `:not_allocated` if the offset starts no block in use, and `:too_large` if the size is more than the block has.

On one thread, shrinking each of 5,000 buffers takes about 1 ms in all, and two million take about 3 s.

## Swapping a set
A swap replaces one set of blocks with another in a single step. No other thread can take the bytes in between or see part of the change, and after a refusal the old blocks are as they were. Either list may be empty, and neither has a limit. The new blocks are ordinary ones.

```stet
var targets = client.swap([], [8 << 20, 2 << 20])  // Takes both or neither.
targets = client.swap(targets, [18 << 20, 4 << 20]) catch :no_room { targets }  // Resizes, or keeps the old set.
```

The blocks that are given back count as free, merged with each other and with the holes beside them. The sizes are rounded up and placed largest first, with equal ones in the order listed. Each takes the start of the smallest hole that then fits it, and the lowest of those that tie. A swap that overlaps other calls may get other holes that fit.

- **Contents aren't kept.** The new blocks may overlap the old ones, and nothing is copied.
- **This rule can refuse a set that another arrangement would fit.** With holes of 48 and 32 bytes, 24, 24, 16 and 16 are refused, since the first 24 takes the smaller hole.
- **A refusal gives the first reason that applies:** `:bad_size` if a size is below 1, `:not_allocated` if an offset starts no block in use or is listed twice, and `:no_room` if the rule leaves a size without a hole. Losing a race is never a reason.
- **A swap can hold up every other call,** in two cases: for a last look before `:no_room`, and for its final try. That comes once it has had to repeat work three times, and settles it, so it never adds more than three to `contention`. A large swap beside busy threads usually gets that far. Otherwise it locks only what the same frees and allocations would.

Swapping 10,000 blocks for 10,000 others, among as many holes, takes about 10 ms, and a million take about 2.5 s.

## Stepping
`stepping.replay` runs the same code on one thread, in an order that you choose. A step is one holding of locks. Each item of the schedule says which call takes its next step, and the calls that remain then finish in turn. To decide as you go, make a `stepping.Call` for each request, and call its `step`. A request is `:allocate(size)`, `:free(offset)`, `:shrink(offset, size)` or `:swap(offsets, sizes)`. A shrink that succeeds ends as `:shrunk`, and a swap as `:swapped(new_offsets)`. Requests, outcomes, turns and whole replays can all be printed.

```stet
import local/holes { Heap }
import local/holes/stepping

fn main() {
  with Heap = holes.new(64, alignment: 8, zones: 4) {
    // Both calls choose the only hole, and call 1 gets to it first.
    run = stepping.replay([:allocate(32), :allocate(32)], [0, 0, 1, 1, 1, 0])
    for turn in run.turns { Console.print("{turn.call}: {turn.step}") }
    Console.print("{run.outcomes}")
  }
}
```
```text
0: search [bin 2]
0: search [bin 3]
1: search [bin 2]
1: search [bin 3]
1: split [zone 0, zone 2, zone 3, bin 2, bin 3]
0: split [zone 0, zone 2, zone 3, bin 2, bin 3] (contended)
0: search [bin 2]
0: split [zone 2, zone 3, bin 2]
[allocated(32), allocated(0)]
```

A replay fails with a `BadSchedule` if its schedule names a call that has finished or doesn't exist. `position` says which item that was. The calls that had finished stay done, and the others have changed nothing. `outcomes` has an item for each request, in order: its outcome if its call had finished, and none if it hadn't. A call that needs no steps has finished.

## How it works
Each *zone* of addresses has a lock, and the size tags at the ends of its blocks. Each *bin* has a lock, and the holes of one power of two in size. Locks are taken zones first, by address, and then bins, by size.

A call looks around one lock at a time, and makes a plan. Then it takes the two to seven locks that the plan needs, checks that it still holds, and makes the whole change. If a neighbor changed in between, it starts again. So a hole that's being merged is never out of the bins for others to miss. It can still move to a bin that a search has passed, so a request is refused only after a last search that holds every bin that could serve it. steps.stet has all of this.

A shrink reads the tags that a free would. Its last step divides the block and frees the end of it, under one holding of locks.

A swap reads the tags of its blocks and passes over the bins once, one lock at a time, and works out its frees and allocations on paper (placing.stet). Then it takes all of their locks, checks the whole plan, and only then makes them (swaps.stet).

## Taking turns
An ordinary Client waits only for the locks that it needs, and is never held back on purpose. But threads that do little but call the heap spend most of their time fetching each other's cache lines. If each uses `Client(takes_turns: true)`, one runs for about 5 ms while the others wait between calls, with no zone or bin locked, and they get more done in all: about twice as much in the table below, and three or four times in earlier runs. **A call can then be held back for 20 ms, and sometimes 50 ms.** That's with up to 16 threads on four cores, and 64 threads have waited 80 ms.

- **Ask for turns** if several threads call flat out, and only their total time matters. It gains nothing on one thread, or if they all do more than about 0.4 µs of other work for each call.
- **Don't ask in a thread that retries when it's refused.** It can hold back the very frees that it's waiting for.
- **Don't ask in a thread that has a frame to finish.** One wait can be longer than the frame.

Both kinds can share a heap, and free, shrink or swap each other's blocks. A shrink or a swap counts as one call. Those that take turns wait only for one another. turns.stet has the rules, and NOTES.md the limits.

## Speed
bench/main.stet keeps replacing some 2,000 buffers of 64 KiB to 8 MiB in a region of 4 GiB, as in `stet build bench/main.stet -o tmp/bench && tmp/bench render 4 turns`. These are its times for 20 million calls in all. Each is the median of eight runs on a busy four-core virtual machine, where one run can take twice as long as another, so the times for one thread don't tell the kinds apart.

| Threads | 1 | 2 | 4 | 8 |
|-|-|-|-|-|
| 83% full, ordinary | 3.2 s | 9.4 s | 11.4 s | 11.8 s |
| 83% full, taking turns | 2.7 s | 5.8 s | 5.3 s | 8.0 s |
| 93% full, ordinary | 3.2 s | 9.4 s | 10.9 s | 11.8 s |
| 93% full, taking turns | 3.5 s | 6.0 s | 5.8 s | 7.5 s |
| The whole program's peak memory | 1.9 MB | 2.0 MB | 2.2 MB | 2.7 MB |

At 93%, one request in 110 is refused. A program with one thread is faster because Stet then skips its locks. When several take turns, over half of the running thread's time goes to taking and releasing them, and waiting keeps about one more core busy. The benchmark also has threads with work between their calls, a tiny heap and a million small blocks.

**On four cores, keep to about 128 threads that call the heap flat out.** With more, the same work takes up to several times as long, and varies widely. In bench/crowd.stet, ordinary Clients allocate and free 4 KiB in an empty heap of 1 GiB. These are the fastest and slowest of eight runs on four cores, for eight million calls in all. To measure your own machine, run `stet build bench/crowd.stet -o tmp/crowd && tmp/crowd`.

| Threads | 4 | 16 | 64 | 128 | 192 | 256 |
|-|-|-|-|-|-|-|
| Fastest | 3.1 s | 1.5 s | 1.1 s | 1.1 s | 1.3 s | 2.1 s |
| Slowest | 4.8 s | 2.2 s | 1.5 s | 2.3 s | 5.7 s | 8.9 s |

Other runs on 256 threads have taken 11 s, and 25 s.

## What's proved, and what's tested
**Proved about the whole heap,** for every layout, any number of allocations, frees, shrinks and swaps, and any order of their steps (proved.stet, proved_swaps.stet and rules.stet):
- `holes.new` uses the capacity, alignment and number of zones that are asked for, and refuses only those that the table of calls rules out.
- No byte is given out twice. A new block is the request rounded up to the alignment, lies in the region, and shares no byte with a block that's in use.
- A block stays in use until a free or a swap of its offset succeeds. Until then, only a shrink of its offset takes bytes from it.
- No byte is lost. Each is in a block or a hole, and when no block is in use the region is one hole.
- No two holes touch, after any step.
- The bins list every hole once, and nothing else.
- An allocation is refused with `:no_room` only if no run of unused bytes is long enough, at the call's last step.
- Any other reason for a refusal is true at the call's last step too, and is the first that applies. The exception is a swap's `:no_room`: that the placing rule really finds no room is only tested.
- A refused call changes no block.
- A shrink never moves its block or frees the bytes that it keeps, and is never refused for lack of room. If it succeeds, the block has the size asked for, rounded up, and hasn't grown. No other block has changed.
- A swap happens whole or not at all, in its last step. If it succeeds, the blocks that it gave back are gone, each size has a new block of its own at the offset returned for it, and no other block has changed.

Those proofs are about the steps that threads really run, and the tables under them. They rely on these things, which they don't prove:
- **Nobody sees a step half done.** The proofs leave out the locks. That a step holds its locks throughout is only tested.
- **Each call finishes.** That no call panics or loops forever is only tested. A swap would panic if its plan were wrong, since it checks each free and allocation again as it makes it.
- **The public calls use the steps rightly.** It's only tested that `holes.new` returns the same empty heap that the proofs start from, that `allocate` and `free` each make their request just once, and that stepping passes requests and outcomes on unchanged.
- **Each Client and Call was made for this heap.** That's checked on every call, by the layout and the heap's random number.
- **Stet's own libraries keep their claims.**

**Proved about locks:**
- An allocation, a free or a shrink plans to lock only the zones at the edges of what it changes, and the bins of the holes that it changes. It lists them in the one fixed order, as does the last search before `:no_room`.
- The step that makes that change touches only zones and bins that it has locked (locked.stet).

It's only tested that a call takes the locks that it planned and no others, and which locks a swap takes. Taking them without deadlock is the job of Stet's runtime.

**Proved about contention:** a swap adds at most three to its Client's counts, and once it has counted three, its next step is its last.

**Proved about waiting for a turn:**
- An ordinary Client never waits for a turn, whatever its calls are and whatever other Clients do. Those that take turns never hear of its calls, so they don't wait for it either. `Client()` makes an ordinary one, and no call changes a Client's kind.
- A Client that takes turns waits for one only before every 32nd call. It doesn't wait then if, in the meantime, no other such Client has finished 32 calls or begun a turn.
- A stepping Call never waits for a turn.
- A wait for a turn is limited to some 500 pauses, each a fixed amount of work that takes about 0.1 ms. That isn't a limit in seconds, and it leaves out time spent asleep behind other Clients that are waiting.

**Checked as it runs,** with a panic if it's broken: the last search, a swap and `blocks` touch only what they've locked.

**Only tested,** besides the above:
- An allocation that runs alone gets the smallest hole that fits. Only its choice within one bin is proved.
- A swap follows the placing rule.
- A swap that's cut off by a limit on processor time has happened whole or not at all. For other calls and limits, that rests on Stet never stopping a step that holds locks to make a change.
- `blocks` lists the heap as it is, `contention` counts what it should, and a replay follows its schedule and gives each finished call's outcome, even when it fails. Only that it has an item for each request is proved.
- Turns are shared fairly, and nobody goes on waiting for a Client that's refused in more than 3 of each 32 calls.

**How it's tested:**
- Every interleaving of any two allocations or frees on any heap of five bytes, and of any three on three bytes, is compared with a plain heap after each step, as are generated longer runs. A split or a merge has to change just the zones and bins whose locks it reports.
- So is every interleaving of a shrink with an allocation, a free or a shrink on five bytes, with any two of those on three, and with a swap on four. It too has to change just the zones and bins whose locks it reports.
- So is every interleaving of a swap of up to two blocks for up to two, with a single call on four bytes, or with another such swap on three. The step that makes a swap has to report just the locks of its frees and allocations, unless it's a final try.
- Each kind of call, by either kind of Client or by a paused Call, is tried on other heaps, of the same layout and of others. It has to panic, and leave their blocks as they were.
- In test/locks.stet, a real thread holds locks while another tries each kind of step. The step has to wait for each lock that stepping reports, and for no other. An ordinary Client's 32nd call has to need no others either.
- In test/ordinary.stet, a real thread holds the locks that are for turns, while ordinary Clients make thousands of calls. One is a loader that retries until another has freed its buffers.
- Regions of up to 2^56 bytes, and the benchmark's, give the same offsets as a plain list of blocks. Calls that overlap in such regions are checked against it too.
- Clients of each kind, and of both together, race on simulated cores, and on eight real threads in test/stress.stet, with and without swaps and shrinks.
- In test/swapping.stet, a real thread swaps 1,000 buffers 200 times beside three busy ones, and swaps of 10,000 blocks are timed.
- In test/stopping.stet, a limit on processor time stops jobs that keep swapping ten blocks, or 200,000. Each has to leave one whole set, which another Client can free.
- test/caller.sh adds the package to a new project. There it runs this page's examples, and checks that every public type but `Client` and `Call` can be printed.
