import ./helpers { span }

// The zones have 16 bytes and keys 0 to 3. The bins for 8, 16, 32 and 64 bytes have keys 4 to 7.
fn small() -> Layout { Layout(64, 8, 4) }

fn survey_of(merges: [Merge], found: [Span]) -> Survey {
  var survey = Survey()
  for merge in merges { survey.note_block(merge) }
  for hole in found { survey.note_hole(hole) }
  survey
}

test "sizes are rounded up before they're ranked, and equal ones keep their order" {
  request = SwapRequest(small(), [], [3, 20, 8, 1 << 62, 24])
  expect request.sizes == [8, 24, 8, 1 << 62, 24] and request.largest_first == [3, 1, 4, 0, 2]
}

test "a bad size is reported before a bad offset" {
  offsets: List<Int> = each([-1], [64], [8, 0, 8])
  expect SwapRequest(small(), offsets, [8, each(0, Int.min_value())]) fails :bad_size
  expect SwapRequest(small(), offsets, [100]) fails :not_allocated
}

test "holes are sought for the smallest size first, and a neighbor doesn't count as one" {
  request = SwapRequest(small(), [8], [16, 65, 8])
  var survey = survey_of([Merge { block: span(8, 16), hole: span(0, 16) }], [span(0, 8)])
  expect survey.next_size(small(), request) == 8
  survey.note_hole(span(24, 32))
  expect survey.next_size(small(), request) == 16
  survey.note_hole(span(40, 64))
  expect survey.next_size(small(), request) is none
}

test "blocks merge with each other and with the hole between them" {
  merges = [
    Merge { block: span(0, 8), hole: span(0, 16) },
    Merge { block: span(24, 32), hole: span(24, 32) },
    Merge { block: span(16, 24), hole: span(8, 24) },
  ]

  survey = survey_of(merges, [])
  expect survey.plan(small(), SwapRequest(small(), [0, 24, 16], [8, 24]))?.offsets == [24, 0]
  expect survey.plan(small(), SwapRequest(small(), [0, 24, 16], [33])) is none
}

test "a plan relies on, and locks, only the holes that it takes" {
  survey = survey_of([], [span(0, 24), span(32, 64)])
  expect survey.plan(small(), SwapRequest(small(), [], [8, 16]))
    == Plan { offsets: [16, 0], merges: [], holes: [span(0, 24)], locks: [0, 1, 4, 5] }
}

type Eighth = Int where 0 <= it <= 7

fn span_from(start: Eighth, length: Eighth) -> Span {
  span(8 * start, 8 * min(start + length + 1, 8))
}

// Other calls can change anything between two of a swap's looks.
test "a survey that contradicts itself is planned without a panic" (
  blocks: List<(Eighth, Eighth, Eighth, Eighth)>,
  found: List<(Eighth, Eighth)>,
  sizes: List<Eighth>,
) {
  merges = blocks.map(((start, length, below, above)) => {
    block = span_from(start, length)
    Merge { block, hole: span(max(block.start - 8 * below, 0), min(block.end + 8 * above, 64)) }
  })

  survey = survey_of(merges, found.map(((start, length)) => span_from(start, length)))
  if survey.plan(small(), SwapRequest(small(), [], sizes.map(size => size + 1))) is some(plan) {
    expect plan.offsets.size == sizes.size and plan.locks.all(key => key <= small().last_bin())
  }
}
