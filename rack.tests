test "a full row turns a number away, until it has room again" {
  var rack = Rack(10)
  for number in 0..row_size { expect rack.add(number) }
  expect not rack.add(31) and rack.add(32)
  expect rack.remove(3) and rack.add(31)
  expect rack.list() == [0, 1, 2, 4, 5, 6, 7, 31, 32]
}

test "the least and the greatest numbers are kept like any other" {
  greatest = (1 << max_bits) - 1
  var rack = Rack(max_bits)
  expect rack.add(greatest) and rack.add(0)
  expect rack.first_from(0) == 0 and rack.first_from(1) == greatest
  expect rack.remove(greatest) and rack.first_from(1) is none
}

type Number = Int where 0 <= it < 512

test "a rack agrees with a plain list" (crowd: List<Number>, changes: List<(Bool, Number)>) {
  var rack = Rack(9), plain = List<Int>()
  for (adds, number) in crowd.map(n => (true, Number(n % 32))) + changes {
    if not adds {
      expect rack.remove(number) == plain.has(number)
      plain.retain(other => other != number)
    } else if not plain.has(number) {
      has_room = plain.count(other => other / 16 == number / 16) < row_size
      expect rack.add(number) == has_room
      if has_room { plain.push(number) }
    }

    expect rack.list() == plain.sorted()
    for floor in [0, number, number ^ 15, 511] {
      expect rack.first_from(floor) == plain.filter(other => other >= floor).min()
    }
  }
}
