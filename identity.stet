// Tells one heap from another.
//
// Each shard has its heap's identity. A Client or a Call keeps that of the heap that it was made
// for, as its `home`, and every call checks it against the heap that's in reach.

import ./layout { Layout }

// `number` is drawn at random, to tell apart two heaps with the same layout. The layout is compared
// too, since a test's fake `Random` may give two heaps one number.
internal data Identity { number: u64, layout: Layout }

pub fn Identity.new(layout: Layout) -> Identity uses Random {
  claim result.layout == layout

  Identity { number: Random.bytes(8).le64(0) else panic("there are eight bytes"), layout }
}

// Who is making a call, for the message of a panic.
internal type Caller = client | call

// Panics unless this heap is the caller's home. A caller from another heap would pick the wrong
// shards or blocks.
pub fn Identity.check(self, home: Identity, caller: Caller) {
  if home == self { return }
  match caller {
    :client => panic("a Client is used only with the heap that it was made for")
    :call => panic("a Call is used only with the heap that it was made for")
  }
}
