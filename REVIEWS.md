# Reviews

## 2027-01-09, of c84a229
One small bug. I found no wrong offset or refusal, no lost or shared byte, and no panic.

### Bug: README's stepping example doesn't compile in a program that adds the package
- **Input:** in a new project, run `stet add DIR local/holes` and write `trusted` on its line, as README.md says. Save the example under "Stepping", unchanged, and `stet build` or `stet run` it.
- **Right answer:** the nine lines that README.md shows, ending in `[allocated(32), allocated(0)]`. SPEC.md asks for a package that other programs import, and this is its only example of stepping for them. It prints those lines with the package as of 764859e, so a caller's test that printed outcomes then no longer builds.
- **What happened:** the build fails at `Console.print("{run.outcomes}")`, with ``not-printable: A `List<local/holes.…>` can't be interpolated``. A single `Outcome` can't be printed either. It fails as of e39c223 too. The same lines work inside this repository, as in demo/main.stet. Comparing outcomes with `==` works, and they're right.

### What I tried
All of it was from a separate program that adds the package.
- About 20 million random allocations, frees, shrinks and swaps on 16,000 layouts, against a plain model of my own, with the listing compared throughout. They ran alone, and stepped up to eight at a time, which gave 520,000 repeats and 13,000 final tries. The layouts had up to 2^56 bytes, odd alignments and more zones than bytes. The requests had many ties, exact fits, repeated offsets and the least and greatest Int.
- Seven real threads making all four calls on a tight heap while an eighth listed it, and four threads shrinking and freeing the same 100,000 blocks.
- A thread's waits beside others that keep listing the heap, swapping 1,000 blocks or retrying when refused. With ordinary Clients, its slowest allocation, shrink and free took 1.5 ms together.
- Times for two million blocks, for nine strides of address, for swaps of up to 320,000 tied sizes, stepped and not, and for a replay of 100,000 calls. All grow about as the input does.
- README's other three examples, which work.

### For the owner to decide
These are the documented limits that could hurt a user. Each behaves as documented.
- **A stale shrink gives away another thread's bytes.** On 64 bytes, A allocates 32 and frees it, and B allocates 32 and gets 0. A's `shrink(0, 8)` succeeds, and the next allocation of 16 gets 8, inside B's buffer. B's own free would still succeed, so nobody is told. The shrink's ticket accepts this.
- **A Client isn't tied to its heap, only to the layout.** Inside a second `with` of an equal heap, the first heap's Client freed the second's block at 0, with no warning. Should that panic, as it does for another layout?
- **A swap can refuse the very sizes that it gives back.** 88 bytes are filled with blocks of 24, 24, 8, 16 and 16. Swapping all but the 8 for 24, 24, 16 and 16 is refused with "no hole is large enough". That follows the placing rule.
- **A large swap stalls ordinary Clients.** Another thread's allocation and free took up to 3 ms beside a swap of 10,000 blocks, and 1.1 s beside one of a million, or 0.3 s if that swap was refused.
- **Already accepted, and as README.md says:** a Client that takes turns waited 10 ms beside a loader that retries, and an empty heap took 70 ms to list after a peak of two million blocks.

NOTES.md's open question stands. Shrinking a block of 32 to 16, with a hole of 32 after it, leaves one hole of 48, and I see no other way to keep SPEC.md's rule.

## 2027-01-09, second review, of a7d6122
No new bug. The code is as it was for the review above, so its bug stands, and it reaches a little further than it says: a caller could print a `stepping.Request` as of 764859e, and that's now refused as not-printable too. A `Turn` or a `Replay` couldn't be printed then either.

### What I tried
I looked where the review above didn't, from separate programs that add the package.
- **Calls that are cut off.** Four threads ran 1,600 jobs of all four calls, each until a limit on its processor time or memory stopped it. The heap stayed sound, and was one hole again once the blocks that were left had been freed.
- **The counts.** Ten million steps on 300,000 small heaps, with 700,000 repeats, 14,000 final tries and 170,000 copies of paused Calls. No call counted contention unless the heap had changed under it, no shrink counted a change to the hole before its block, every step listed its locks in order, and only the last step of a call that succeeded changed the listing.
- **Starving.** For 15 s with each kind of Client, a thread allocated, shrank and freed a large block beside three busy ones, in a heap that always had room. It was never refused. Its three calls repeated work 15 times at most, and took 4 ms at most.
- **Odd ways to take turns.** Up to 10,000 Clients on one thread, a new Client for each job, up to 256 threads, and a thread that polls with calls that change nothing. The polling made another's 20,000 frees take 38 ms and not 7.
- **Bunching in the zones' tables.** A copy of the hash, on 300,000 strides of address and on Fibonacci numbers. At worst a tag passed less than one full group, on average.
- **A caller's side.** Bad layouts and their messages, generated Requests and `simulate` in a caller's tests, `stet prove deps`, and `stet release` of the package and of README's first example. Sharing a heap by a variable, which would give each thread a copy, doesn't compile without `copy`. A run of 20,000 calls on each of five layouts gave the same offsets built, under `stet run` and from Python. The JavaScript, WebAssembly and C builds compile, but I didn't run them.

### For the owner to decide
None of these breaks a rule in SPEC.md or NOTES.md.
- **A job that's stopped during a swap can't tell which blocks it has.** A job kept swapping ten blocks under `tasks.isolated`, with a limit of 50 ms of processor time. In 17 of 40 runs it was stopped inside `Client.swap`, after the swap had been made. So the old offsets were stale, and the new ones were never returned. A cleanup that freed the old ones would be making stale frees. Should README.md warn of that?
- **A failed replay loses the offsets that it gave out.** On an empty heap of 64 bytes, with an alignment of 8, `replay([:allocate(64)], [0, 0, 0])` fails at item 2 and leaves the heap full. NOTES.md says that finished calls stay done, but the failure doesn't say which those were, or what they got.
- **Taking turns may gain little, even flat out.** Four threads did nothing but allocate and free 4 KiB in an empty heap of 1 GiB, with an alignment of 256. Eight million calls took 6.3 to 7.9 s with ordinary Clients, and 5.5 to 7.6 s with turns, in six runs of each. README.md would lead this user to expect about twice as much done. The benchmark's `render` did gain, from 8.0 s to 5.2 s.
- **Hundreds of threads on four cores are very slow.** Those same calls took about 2 s on 64 threads, 5 s on 128 and 25 s on 256, where one allocation and free took up to 9 s. Both kinds of Client do this. A plain locked counter slows too, from 3 s to 12 s, so much of it seems to be Stet's locks.
