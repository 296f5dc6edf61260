# Notes

## Open questions about the spec
- **Is it acceptable that programs have to add the package as `trusted`?** Stet lets only a trusted package use `atomic`, which is its way to hold several locks. Locks built by hand from flags would avoid that, and could count waits. But a thread that's stopped partway through a merge would then leave the heap locked and half changed, so `atomic` was chosen.
- **What counts as contention?** A Stet lock doesn't report whether its caller had to wait. So the counts are of the work that a call had to repeat because another call got in between, and not of waits. Waiting for a turn isn't counted either.
- **Should a stale free be caught?** Callers get plain offsets, so a second free of an offset is refused only until a new block starts there. After that it frees the new block, as C's `free` would, and those bytes can then be given to a second thread. Catching it would take a handle in place of an offset.
- **Should the heap's own memory shrink after a peak?** A zone's table of tags keeps the size that it needed for the most blocks that it ever had. That's small for thousands of buffers. But after two million blocks had come and gone, `blocks` took about 0.1 s to list an empty heap. Shrinking a table would add work to some merges, while they hold their locks.
- **How fine is a step?** It's taken to be one holding of locks, since no other thread can see or change what a step has locked.

## Rules that must always hold
These hold for any mix of ordinary Clients and those that take turns.
1. No byte is ever given to two threads, and none is outside the region.
2. No byte is lost: once everything is freed, the whole region can be allocated again.
3. When all calls have finished, no two free blocks touch.
4. A request is refused only if, at some moment during the call, no hole fits it. A hole that's being merged or split still counts.
5. Locks are always taken in one fixed order, so threads never deadlock.
6. A split or a merge locks only the zones and bins that it changes.
7. Stepping runs the same code as threads do, and the same schedule always gives the same run.
8. A Client that didn't ask for turns is never held back on purpose, whatever other Clients do. Nor do its calls make anyone wait for a turn.

## Other rules
- A call that runs alone gets the start of the smallest hole that fits, and the lowest of those that tie. One that overlaps others may get another hole that fits.
- A block is its request rounded up to the alignment, which needn't be a power of two. There's no smallest hole above that.
- A request never waits for room. A block counts as free from the moment of its merge, so a free that hasn't got that far doesn't save a request.
- An ordinary Client waits only for the locks of its own steps. A request that's refused on sight has no steps, and takes one lock briefly, to check that this is the right heap.
- This rule and the next are only about Clients that take turns. While one makes a call about every 0.4 µs or faster, the others that are calling often wait for their turns. A Client only waits before every 32nd call, holding no zone or bin. It waits about 0.6 ms at first, up to about 20 ms once it has had long turns itself, and sometimes 50 ms, or more with dozens of threads on a few cores. Finding out that no Client is that fast can cost a wait of about 0.6 ms now and then. A Client that's alone never waits, and nor does a stepping Call. But a Client can't tell that the others have stopped, so one that has just been left alone can wait about 0.1 ms, once, to find out. A Client learns all this over many calls, so one that's made for each call gains nothing from it.
- A Client isn't fast, for taking turns, while more than 3 of each 32 of its calls are refused. So others don't go on waiting for one that keeps asking for room. It still waits for others that are fast. One that takes and gives back about five or more blocks for each refusal can count as fast, and hold back the frees that it needs.
- A call repeats work only because another has succeeded, so some call always finishes. There's no limit on how often one call can lose.
- Code can reach one heap at a time, which is that of the nearest `with`. A Client or a Call that's used with a heap of another layout panics.
- A replay fails if its schedule names a call that has finished or doesn't exist. The calls that had finished by then stay done.
