# Notes

## Open questions about the spec
- **What counts as contention?** A Stet lock doesn't report whether its caller had to wait. So the counts are of the work that a call had to repeat because another call got in between, and not of waits.
- **Should a stale free be caught?** Callers get plain offsets, so a second free of an offset is refused only until a new block starts there. After that it frees the new block, as C's `free` would. Catching it would take a handle in place of an offset.
- **How fine is a step?** It's taken to be one holding of locks, since no other thread can see or change what a step has locked.

## Rules that must always hold
1. No byte is ever given to two threads, and none is outside the region.
2. No byte is lost: once everything is freed, the whole region can be allocated again.
3. When all calls have finished, no two free blocks touch.
4. A request is refused only if, at some moment during the call, no hole fits it. A hole that's being merged or split still counts.
5. Locks are always taken in one fixed order, so threads never deadlock.
6. A call that changes the heap locks only the zones and bins that it changes.
7. Stepping runs the same code as threads do, and the same schedule always gives the same run.
