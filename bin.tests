import sim
import tasks
import ./helpers { span }

// In the largest region, holes of 128 bytes or more take too many bits to pack.
fn bin_from(smallest: Size) -> Bin { Bin(Layout(each(1 << 20, 1 << 56), 1, 1), smallest) }

test "the smallest hole that fits is chosen, and then the lowest" {
  var bin = bin_from(16)
  expect bin.best_fit(1) is none
  for hole in [span(0, 30), span(90, 110), span(40, 60), span(70, 86)] { bin.add(hole) }
  expect bin.best_fit(16) == span(70, 86)
  expect bin.best_fit(17) == span(40, 60)
  expect bin.best_fit(30) == span(0, 30)
  expect bin.best_fit(31) is none
}

test "a hole that has changed its size isn't removed" {
  var bin = bin_from(16)
  bin.add(span(0, 30))
  expect not bin.remove(span(0, 20)) and bin.list() == [span(0, 30)]
  expect bin.remove(span(0, 30)) and bin.list().is_empty()
}

test "holes that the rack has no room for are still given out in order" {
  var bin = bin_from(1024)
  holes = List.filled_by(40, i => span(2000 * i, 2000 * i + 1024 + i / 20))
  stride = each(1, 7, 39)
  for i in 0..40 { bin.add(holes[i * stride % 40]) }
  for hole in holes { expect bin.best_fit(1) == hole and bin.remove(hole) }
  expect bin.best_fit(1) is none
}

test "each hole leads to the next best, whether the rack has it or not" {
  var bin = bin_from(1024)
  holes = List.filled_by(40, i => span(2000 * i, 2000 * i + 1024 + i / 20))
  stride = each(1, 7, 39)
  for i in 0..40 { bin.add(holes[i * stride % 40]) }
  for i, hole in holes { expect bin.next_after(hole) == holes.get(i + 1) }
}

test "the hole with the last start of its size leads to the first of the next size" {
  var bin = Bin(Layout(8, 1, 1), 2)
  for hole in [span(0, 3), span(6, 8)] { bin.add(hole) }
  expect bin.next_after(span(6, 8)) == span(0, 3) and bin.next_after(span(0, 3)) is none
}

// The first eight holes fill a row of the rack, so the ninth goes with the others.
test "a hole that's in the rack can't be listed again, and nor can one that it turns away" {
  sim.allow_panics(1)
  var bin = bin_from(1024)
  holes = List.filled_by(9, i => span(2000 * i, 2000 * i + 1024))
  for hole in holes { bin.add(hole) }
  (again, makes_room) = each((holes[0], false), (holes[0], true), (holes[8], false))
  if makes_room { expect bin.remove(holes[3]) }
  expect tasks.isolated(() => {
    var same_bin = copy bin
    same_bin.add(again)
  }) fails tasks.StopReport { .. }
}
