import ./helpers { span }

// Its zones have 16 bytes each, and keys 0 to 3. Bins 4, 5, 6 and 7 start at 8, 16, 32 and 64
// bytes.
fn four_zones() -> Layout { Layout(64, 8, 4) }

test "a split locks the zones of its three edges, and the bins of the hole and its rest" {
  expect Split(span(0, 64), 24).locks(four_zones()).keys() == [0, 1, 3, 6, 7]
}

test "an exact fit inside one zone takes two locks" {
  expect Split(span(16, 24), 8).locks(four_zones()).keys() == [1, 4]
}

test "a merge on both sides can take seven locks" {
  merge = Merge { block: span(24, 40), hole: span(0, 48) }
  expect merge.below() == span(0, 24) and merge.above() == span(40, 48)
  expect merge.locks(four_zones()).keys() == [0, 1, 2, 3, 4, 5, 6]
}

test "the zones inside a large block aren't locked" {
  expect Merge { block: span(0, 64), hole: span(0, 64) }.locks(four_zones()).keys() == [0, 3, 7]
}

test "a shrink that joins a hole can take six locks" {
  shrink = Shrink { block: span(0, 40), hole: span(16, 48) }
  expect shrink.kept() == span(0, 16) and shrink.merge().above() == span(40, 48)
  expect shrink.locks(four_zones()).keys() == [0, 1, 2, 3, 4, 6]
}

test "a shrink with no hole after it locks only the new hole's bin" {
  expect Shrink { block: span(0, 64), hole: span(8, 64) }.locks(four_zones()).keys() == [0, 3, 6]
}
