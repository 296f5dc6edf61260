// Works out a swap's frees and allocations on paper, from what it has seen of the heap.

import sorted { SortedMap, SortedSet }
import ./holes { Refusal }
import ./layout { Layout }
import ./plans { Merge, Span, Split }

// What a swap asks for. `sizes` are rounded up, but for any that's larger than the region.
// `largest_first` has their positions, in the order in which they're placed.
internal data SwapRequest {
  offsets: List<Size> = [],
  sizes: List<Int> = [],
  largest_first: List<Size> = [],
}

pub spec fn has_no_duplicates(offsets: [Int]) -> Bool {
  every j in 0..offsets.size {
    every i in 0..j { offsets[i] != offsets[j] }
  }
}

// Whether this is the request for these lists, with a turn for every size.
pub spec fn SwapRequest.is_for(self, layout: Layout, offsets: [Int], sizes: [Int]) -> Bool {
  @offsets == offsets
    and has_no_duplicates(offsets)
    and @sizes.size == sizes.size
    and (every at, size in sizes {
      size >= 1
        and if size > layout.capacity {
          @sizes[at] == size
        } else {
          size <= @sizes[at] < size + layout.alignment and layout.is_aligned(@sizes[at])
        }
    })
    and (every at in @largest_first { at < sizes.size })
    and every at in 0..sizes.size { @largest_first.has(at) }
}

// Fails if the lists are wrong whatever blocks the heap has.
pub fn SwapRequest.new(layout: Layout, offsets: [Int], sizes: [Int]) -> SwapRequest fails Refusal {
  claim if succeeds { result.is_for(layout, offsets, sizes) }
  claim (fails :bad_size) == any size in sizes { size < 1 }
  claim never fails :no_room
  claim if fails :not_allocated {
    not has_no_duplicates(offsets) or any offset in offsets { not 0 <= offset < layout.capacity }
  }

  if sizes.any(size => size < 1) { fail :bad_size }
  var listed = Set<Size>()
  for done, offset in offsets {
    invariant listed.keys() == offsets[..done] and has_no_duplicates(offsets[..done])

    if not 0 <= offset < layout.capacity or listed.has(offset) { fail :not_allocated }
    listed.add(offset)
  }

  rounded = sizes.map(size => if size > layout.capacity { size } else { layout.block_size(size) })
  var largest_first = List<Size>.filled_by(sizes.size, at => at)
  largest_first.sort_by_int(at => -rounded[at])
  SwapRequest { offsets: listed.keys(), sizes: rounded, largest_first }
}

// What a swap has seen. It may be of different moments, and so contradict itself.
//
// `merges` has the plan that a lone free of each offered block would make, and `neighbors` has the
// holes that those would absorb. `found` has other holes: for each size, smallest first, the best
// that fits and isn't already there. Placing needs no others, since a size only passes over a hole
// that fits if it has a better one, or if a larger size has taken it.
internal type Survey {
  pub readonly merges: List<Merge> = [],
  neighbors: Set<Span> = Set(),
  found: List<Span> = [],
}

pub fn Survey.new() -> Survey { Survey {} }

pub fn Survey.note_block(edit self, merge: Merge) {
  @merges.push(merge)
  for hole in [merge.below(), merge.above()] {
    if not hole.is_empty() { @neighbors.add(hole) }
  }
}

// Returns the smallest size that has yet to have a hole found for it, if any hole could fit that.
pub fn Survey.next_size(self, layout: Layout, request: SwapRequest) -> Size? {
  size = request.sizes[try request.largest_first.get(request.sizes.size - 1 - @found.size)]
  if size > layout.capacity { none } else { size }
}

// Takes a hole that fits the next size. A neighbor doesn't count, since it will have been merged.
pub fn Survey.note_hole(edit self, hole: Span) {
  if not @neighbors.has(hole) { @found.push(hole) }
}

// Where a swap's new blocks go, in the order of its sizes. It holds as long as the tags call for
// each of `merges`, and each of `holes` is still there.
internal data Plan {
  offsets: List<Size>,
  merges: List<Merge>,
  holes: List<Span>,
  locks: List<Size>,
}

// Returns none if the placing rule leaves a size without a hole.
pub fn Survey.plan(self, layout: Layout, request: SwapRequest) -> Plan? {
  claim if result is some(plan) { plan.offsets.size == request.sizes.size }

  var locks = SortedSet<Size>.new()

  // The holes by size and start, and whether each is in the heap now or is made by the swap.
  var holes = SortedMap<(Int, Size), Origin>.new()
  for hole in @found { _ = holes.put((hole.size(), hole.start), :found) }
  for start, end in @free_blocks(layout, edit locks) { _ = holes.put((end - start, start), :made) }

  var offsets = List<Size>.filled(request.sizes.size, 0), chosen = List<Span>()
  for at in request.largest_first {
    (size, start) = copy (try holes.iter().at_least((request.sizes[at], 0)).first()).key
    split = Split(Span { start, end: start + size }, request.sizes[at])
    if holes.remove((size, start)) == :found { chosen.push(split.hole) }
    if not split.rest().is_empty() { _ = holes.put((split.rest().size(), split.cut), :made) }
    for key in split.locks(layout).keys() { _ = locks.add(key) }
    offsets[at] = start
  }

  Plan { offsets, merges: @merges, holes: chosen, locks: locks.keys() }
}

type Origin = found | made

// Frees the blocks one at a time, and returns the end of each hole that results, by its start.
fn Survey.free_blocks(self, layout: Layout, edit locks: SortedSet<Size>) -> Map<Size, Size> {
  var ends = Map<Size, Size>(), starts = Map<Size, Size>()
  for hole in @neighbors {
    ends[hole.start] = hole.end
    starts[hole.end] = hole.start
  }

  for merge in @merges {
    block = merge.block
    hole = Span {
      start: starts.swap_remove(block.start) else block.start,
      end: ends.swap_remove(block.end) else block.end,
    }

    ends[hole.start] = hole.end
    starts[hole.end] = hole.start
    for key in Merge { block, hole }.locks(layout).keys() { _ = locks.add(key) }
  }

  ends
}
