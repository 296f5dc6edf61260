test "a layout that makes no sense is refused" {
  expect Layout(0, 1, 1) fails :capacity(0)
  expect Layout((1 << 56) + 1, 1, 1) fails :capacity(_)
  expect Layout(64, 0, 1) fails :alignment(0)
  expect Layout(64, 128, 1) fails :alignment(128)
  expect Layout(100, 16, 1) fails :alignment(16)
  expect Layout(64, 1, 0) fails :zones(0)
  expect Layout(64, 1, 65) fails :zones(65)
}

test "layouts that are asked for alike are equal" {
  expect Layout(64, 8, 4) == Layout(64, 8, 4) and Layout(64, 8, 4) != Layout(64, 8, 2)
}

test "a size is rounded up to the alignment, which needn't be a power of two" {
  layout = Layout(120, 12, 4)
  expect [1, 12, 13, 120].map(size => layout.block_size(size)) == [12, 12, 24, 120]
}

test "zones are equal runs of addresses" {
  layout = Layout(64, 1, 4)
  expect [0, 15, 16, 47, 48, 64].map(address => layout.zone_of(address)) == [0, 0, 1, 2, 3, 3]
}

test "bins come after the zones, and double in size" {
  layout = Layout(64, 8, 4)
  expect [8, 16, 24, 32, 56, 64].map(size => layout.bin_of(size)) == [4, 5, 5, 6, 6, 7]
  expect layout.last_bin() == 7
}

test "the largest layout has few enough locks for each to be separate" {
  expect Layout(1 << 56, 1, max_zones).last_bin() == 120
  expect Layout(1 << 56, 1, max_zones).room_key() == 122
}
