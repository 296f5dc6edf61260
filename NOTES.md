# Notes

## Open questions about the spec
None.

## Rules that must always hold
These hold for any mix of ordinary Clients and those that take turns.
1. No byte is ever given to two threads, and none is outside the region.
2. No byte is lost: once everything is freed, the whole region can be allocated again.
3. When all calls have finished, no two free blocks touch.
4. A refusal's reason is true of the whole heap at one moment during the call, and losing a race is never one. An allocation has no room only if no hole fits it, and a swap only if its placing rule leaves a size without a hole. A hole that's being merged or split still counts.
5. Locks are always taken in one fixed order, so threads never deadlock.
6. A split, a merge or a shrink locks only the zones and bins that it changes. The step that makes a swap locks only those that its frees and allocations would, one at a time. Only a swap's last look before a refusal, and its final try, may hold every zone and bin.
7. Stepping runs the same code as threads do, and the same schedule always gives the same run.
8. A Client that didn't ask for turns is never held back on purpose, whatever other Clients do. Nor do its calls make anyone wait for a turn.
9. A swap happens whole or not at all, in one step. No other call and no listing ever sees part of one, and a refused swap changes nothing, even briefly.
10. A swap adds at most three to the contention counts. Once it has counted three, its next try is final.
11. A shrink never moves a block, and the bytes that it keeps are never free, even briefly. No other block in use changes.
12. A refused shrink changes nothing.
13. A Client or a Call never changes, or answers for, a heap that it wasn't made for. A copy of a heap counts as that heap.
14. A replay gives the outcome of every call that it finished, even when it fails.
15. A call that's cut off has happened whole or not at all.
16. README.md's examples work as shown in a program that adds the package.

## Other rules
- An allocation that runs alone gets the start of the smallest hole that fits, and the lowest of those that tie. One that overlaps others may get another hole that fits.
- A swap counts the blocks that it gives back as free, and places its rounded sizes largest first, with equal ones in the order listed. Alone, each gets the hole that an allocation then would. A swap that overlaps other calls may get other holes that fit.
- A swap is refused for the first of these that applies: a size below 1, an offset that starts no block in use or is listed twice, and no room. Its lists have no limit.
- For rule 6, a swap's frees are made in the order listed, and then its allocations in the order of placing.
- A swap counts `neighbors_changed` if a block that it offers, or a hole beside one, changed after it looked. Otherwise it counts `holes_lost` if a hole that it chose has changed. It counts `holes_missed` if its last look finds room after all, and then makes the change in a later step.
- A shrink needs no room. It's refused for the first of these that applies: a size below 1, an offset that starts no block in use, and a size that's more than the block has. If the rounded size is the block's own, it succeeds and changes nothing.
- The bytes that a shrink cuts off are free from its last step, as one hole with any that follows the block.
- A shrink counts `neighbors_changed` if its block, or the hole that follows it, changed after it looked. A change to the hole before its block doesn't make it repeat work.
- A block is its request rounded up to the alignment, which needn't be a power of two. There's no smallest hole above that.
- A request never waits for room. A block counts as free from the moment of its merge, so a free that hasn't got that far doesn't save a request.
- An ordinary Client waits only for the locks of its own steps. A request that's refused on sight has no steps, and nor has a swap of two empty lists. Each takes one lock briefly, to check that this is the right heap.
- This rule and the next are only about Clients that take turns. While one makes a call about every 0.4 µs or faster, the others that are calling often wait for their turns. A Client only waits before every 32nd call, holding no zone or bin, and a shrink, or a swap of any size, is one call. It waits about 0.6 ms at first, up to about 20 ms once it has had long turns itself, and sometimes 50 ms, or more with dozens of threads on a few cores. Finding out that no Client is that fast can cost a wait of about 0.6 ms now and then. A Client that's alone never waits, and nor does a stepping Call. But a Client can't tell that the others have stopped, so one that has just been left alone can wait about 0.1 ms, once, to find out. A Client learns all this over many calls, so one that's made for each call gains nothing from it.
- A Client isn't fast, for taking turns, while more than 3 of each 32 of its calls are refused. So others don't go on waiting for one that keeps asking for room. It still waits for others that are fast. One that takes and gives back about five or more blocks for each refusal can count as fast, and hold back the frees that it needs.
- Contention counts the work that a call repeats because another got in between. It doesn't count waits, for a lock or for a turn.
- A step is one holding of locks.
- A call repeats work only because another has succeeded, so some call always finishes. There's no limit on how often an allocation, a free or a shrink can lose.
- Callers keep plain offsets, so a stale free, swap or shrink is refused only until a new block starts at that offset. Avoiding one is the caller's job, since the heap takes it to mean the new block.
- The heap's own memory needn't shrink after a peak. A zone's table keeps the size that it needed for the most blocks that it ever had.
- Programs add the package as `trusted`, since Stet lets no other package hold several locks with `atomic`.
- Code can reach one heap at a time, which is that of the nearest `with`.
