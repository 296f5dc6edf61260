fn span(start: Size, end: Size) -> Span { Span { start, end } }

test "the smallest hole that fits is chosen, and then the lowest" {
  var bin = Bin()
  expect bin.best_fit(1) is none
  for hole in [span(0, 30), span(90, 110), span(40, 60), span(70, 86)] { bin.add(hole) }
  expect bin.best_fit(16) == span(70, 86)
  expect bin.best_fit(17) == span(40, 60)
  expect bin.best_fit(30) == span(0, 30)
  expect bin.best_fit(31) is none
}

test "a hole that has changed its size isn't removed" {
  var bin = Bin()
  bin.add(span(0, 30))
  expect not bin.remove(span(0, 20)) and bin.list() == [span(0, 30)]
  expect bin.remove(span(0, 30)) and bin.list().is_empty()
}
