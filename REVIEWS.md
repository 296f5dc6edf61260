# Reviews

## 2027-01-09, of c84a229
One small bug. I found no wrong offset or refusal, no lost or shared byte, and no panic.

### Bug: README's stepping example doesn't compile in a program that adds the package
- **Input:** in a new project, run `stet add DIR local/holes` and write `trusted` on its line, as README.md says. Save the example under "Stepping", unchanged, and `stet build` or `stet run` it.
- **Right answer:** the nine lines that README.md shows, ending in `[allocated(32), allocated(0)]`. SPEC.md asks for a package that other programs import, and this is its only example of stepping for them. It prints those lines with the package as of 764859e, so a caller's test that printed outcomes then no longer builds.
- **What happened:** the build fails at `Console.print("{run.outcomes}")`, with ``not-printable: A `List<local/holes.…>` can't be interpolated``. A single `Outcome` can't be printed either. It fails as of e39c223 too. The same lines work inside this repository, as in demo/main.stet. Comparing outcomes with `==` works, and they're right.

### What I tried
All of it was from a separate program that adds the package.
- About 20 million random allocations, frees, shrinks and swaps on 16,000 layouts, against a plain model of my own, with the listing compared throughout. They ran alone, and stepped up to eight at a time, which gave 520,000 repeats and 13,000 final tries. The layouts had up to 2^56 bytes, odd alignments and more zones than bytes. The requests had many ties, exact fits, repeated offsets and the least and greatest Int.
- Seven real threads making all four calls on a tight heap while an eighth listed it, and four threads shrinking and freeing the same 100,000 blocks.
- A thread's waits beside others that keep listing the heap, swapping 1,000 blocks or retrying when refused. With ordinary Clients, its slowest allocation, shrink and free took 1.5 ms together.
- Times for two million blocks, for nine strides of address, for swaps of up to 320,000 tied sizes, stepped and not, and for a replay of 100,000 calls. All grow about as the input does.
- README's other three examples, which work.

### For the owner to decide
These are the documented limits that could hurt a user. Each behaves as documented.
- **A stale shrink gives away another thread's bytes.** On 64 bytes, A allocates 32 and frees it, and B allocates 32 and gets 0. A's `shrink(0, 8)` succeeds, and the next allocation of 16 gets 8, inside B's buffer. B's own free would still succeed, so nobody is told. The shrink's ticket accepts this.
- **A Client isn't tied to its heap, only to the layout.** Inside a second `with` of an equal heap, the first heap's Client freed the second's block at 0, with no warning. Should that panic, as it does for another layout?
- **A swap can refuse the very sizes that it gives back.** 88 bytes are filled with blocks of 24, 24, 8, 16 and 16. Swapping all but the 8 for 24, 24, 16 and 16 is refused with "no hole is large enough". That follows the placing rule.
- **A large swap stalls ordinary Clients.** Another thread's allocation and free took up to 3 ms beside a swap of 10,000 blocks, and 1.1 s beside one of a million, or 0.3 s if that swap was refused.
- **Already accepted, and as README.md says:** a Client that takes turns waited 10 ms beside a loader that retries, and an empty heap took 70 ms to list after a peak of two million blocks.

NOTES.md's open question stands. Shrinking a block of 32 to 16, with a hole of 32 after it, leaves one hole of 48, and I see no other way to keep SPEC.md's rule.
