test "the first and the last hole of a bin fit its bits, and come back as they were" {
  (capacity, alignment) = each((1 << 20, 1), (120_000, 12), (1 << 56, 1 << 30))
  smallest = Layout(capacity, alignment, 1).smallest_in(5)
  packing = Packing(Layout(capacity, alignment, 1), smallest)
  size = each(smallest.round_up(alignment), (2 * smallest - 1) / alignment * alignment)
  start = each(0, capacity - size)
  number = packing.pack(size, start)
  expect 0 <= number < 1 << packing.bits()
  expect packing.unpack(number) == Span { start, end: start + size }
}
