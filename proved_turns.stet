// Proves rule 8 of NOTES.md: an ordinary Client takes no part in turns.

part of proved

// Makes any calls with an ordinary Client. The heap may answer anything, so this holds whatever
// other Clients do.
fn call_without_turns(requests: [Request]) uses Heap {
  // It's never held back, and nobody hears of it who could wait for it.
  claim pace.Spinner.take_root never called and Heap.nap never called
  claim Heap.report never called and Heap.ask_again never called

  var client = Client()
  for request in requests {
    match request {
      :allocate(size) => _ = client.allocate(size) catch _ { continue }
      :free(offset) => client.free(offset) catch _ {}
      :swap(offsets, sizes) => _ = client.swap(offsets, sizes) catch _ { continue }
      :shrink(offset, size) => client.shrink(offset, size) catch _ {}
    }
  }
}
