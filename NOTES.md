# Notes

## Open questions about the spec
None.

## Rules that must always hold
These hold for any mix of ordinary Clients and those that take turns. Comments in the code refer to them by number.
1. No byte is ever given to two threads, and none is outside the region.
2. No byte is lost: once everything is freed, the whole region can be allocated again.
3. When all calls have finished, no two free blocks touch.
4. A refusal's reason is true of the whole heap at one moment during the call, and losing a race is never one. An allocation has no room only if no hole fits it, and a swap only if its placing rule leaves a size without a hole. A hole that's being merged or split still counts.
5. Locks are always taken in one fixed order, so threads never deadlock.
6. A split, a merge or a shrink locks only the zones and bins that it changes. The step that makes a swap locks only those that its frees would, one at a time in the order listed, and then its allocations, in the order of placing. Only a swap's last look before a refusal, and its final try, may hold every zone and bin.
7. Stepping runs the same code as threads do, and the same schedule always gives the same run.
8. A Client that didn't ask for turns is never held back on purpose, whatever other Clients do. Nor do its calls make anyone wait for a turn.
9. A call happens whole or not at all, even if it's cut off. A swap happens in one step, so no other call and no listing ever sees part of one.
10. A swap adds at most three to the contention counts. Once it has counted three, its next try is final.
11. A shrink never moves a block, and the bytes that it keeps are never free, even briefly. No other block in use changes.
12. A refused call changes nothing in the heap, even briefly.
13. A Client or a Call never changes, or answers for, a heap that it wasn't made for. A copy of a heap counts as that heap.
14. A replay gives the outcome of every call that it finished, even when it fails.
15. README.md's examples work as shown in a program that adds the package.

## Other rules
- An alignment needn't be a power of two, and a hole can be as small as the alignment.
- A request never waits for room. The bytes that a free or a shrink gives back are free from its last step, so one that hasn't got that far doesn't save a request.
- A request that's refused on sight has no steps, and nor has a swap of two empty lists. Each takes one lock briefly, to check that this is the right heap.
- A swap counts `neighbors_changed` if a block that it offers, or a hole beside one, changed after it looked. Otherwise it counts `holes_lost` if a hole that it chose has changed. It counts `holes_missed` if its last look finds room after all, and then makes the change in a later step.
- A shrink counts `neighbors_changed` if its block, or the hole that follows it, changed after it looked. A change to the hole before its block doesn't make it repeat work.
- A call repeats work only because another has succeeded, so some call always finishes. There's no limit on how often an allocation, a free or a shrink can lose.
- Code can reach one heap at a time, which is that of the nearest `with`.

### For Clients that take turns
- A Client is fast while it makes a call about every 0.4 µs or faster, and the others that are calling then often wait for their turns. Finding out that no Client is that fast can cost a wait of about 0.6 ms now and then.
- A Client isn't fast while more than 3 of each 32 of its calls are refused, but it still waits for others that are. One that takes and gives back about five or more blocks for each refusal can count as fast, and hold back the frees that it needs.
- A wait is about 0.6 ms at first, and grows once the Client has had long turns itself.
- A Client can't tell that the others have stopped, so one that has just been left alone can wait about 0.1 ms, once, to find out.
- A Client learns all this over many calls, so one that's made for each call gains nothing from it.
