// Helpers that several .tests files share. The plain heap that they compare with is in model.tests.

import ./holes { Block, Client, Outcome }
import ./plans { Span }
import ./stepping { Request }

pub fn span(start: Size, end: Size) -> Span { Span { start, end } }

pub fn used(offset: Size, size: Size) -> Block { Block { offset, size, is_free: false } }

pub fn hole(offset: Size, size: Size) -> Block { Block { offset, size, is_free: true } }

// Fills the start of the heap with blocks of these sizes, and then frees those at these offsets.
pub fn fill(sizes: [Int], then_free: [Int] = []) {
  var client = Client()
  for size in sizes { _ = client.allocate(size) }
  for offset in then_free { client.free(offset) }
}

// Makes a request through a Client, and returns how it ended, as a stepping Call would.
pub fn outcome_of(edit client: Client, request: Request) -> Outcome {
  {
    match request {
      :allocate(size) => Outcome.allocated(client.allocate(size))
      :free(offset) => {
        client.free(offset)
        :freed
      }
      :swap(offsets, sizes) => :swapped(client.swap(offsets, sizes))
      :shrink(offset, size) => {
        client.shrink(offset, size)
        :shrunk
      }
    }
  } catch refusal {
    :refused(refusal)
  }
}
