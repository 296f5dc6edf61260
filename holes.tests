fn used(offset: Size, size: Size) -> Block { Block { offset, size, is_free: false } }

fn hole(offset: Size, size: Size) -> Block { Block { offset, size, is_free: true } }

test "blocks are cut from the start of a hole, at the alignment" {
  with Heap = new(64, alignment: 8, zones: 4) {
    var client = Client()
    expect client.allocate(1) == 0 and client.allocate(20) == 8
    expect blocks() == [used(0, 8), used(8, 24), hole(32, 32)]
    expect client.contention == Contention {}
  }
}

test "every byte of the region can be given out, and no more" {
  with Heap = new(100, zones: each(1, 7, 64)) {
    var client = Client()
    expect client.allocate(60) == 0
    expect client.allocate(41) fails :no_room
    expect client.allocate(40) == 60
    expect client.allocate(1) fails :no_room
    expect blocks() == [used(0, 60), used(60, 40)]
  }
}

test "a size that no heap or this heap could serve is refused" {
  with Heap = new(64, alignment: 8) {
    var client = Client()
    expect client.allocate(each(0, -1, Int.min_value())) fails :bad_size
    expect client.allocate(each(65, Int.max_value())) fails :no_room
    expect blocks() == [hole(0, 64)]
  }
}
