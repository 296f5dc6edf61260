test "a Client that has slept through another's nap takes none of its own" {
  var room = Room()
  expect room.nap(0) == 1 and room.nap(0) == 1 and room.nap(1) == 2
}
