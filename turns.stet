// Decides whose turn it is, while threads do little but call the heap. Here a Client is one that
// asked to take turns, since the others never report.
//
// Such threads spend nearly all of their time fetching locks and tags from each other's caches, so
// together they get several times less done than one would alone. So one Client leads, and the
// others pause between two calls until their turns come. They stop pausing if the leader turns out
// to have other work to do, or keeps being refused.
//
// This only ever delays a Client that holds no lock, and no rule of the heap depends on it. There's
// no clock, so time is counted in batches of calls, and in the pauses of pace.stet.

// A new leader takes about 60 batches' time to fill its cache, so a turn is much longer than that.
const turn_length = 1024

// A Client waits in proportion to how long it last led, so that one with only a few calls to make
// isn't kept for long.
const shortest_wait = 128
const longest_wait = 4 * turn_length
const wait_per_batch_led = 8

// A Client that the leader outruns by more than this is hardly in its way.
const harmless_ratio = 32

// A leader that finishes fewer batches in a pause has other work, or else a cold cache, which is
// why it gets a few tries.
const batches_per_pause = 6
const max_slow_pauses = 6

// A batch with more refusals than this isn't progress. Otherwise a leader that kept asking for room
// would seem fast, and hold back the very frees that it needs. The limit is low because each of its
// tries may also take a few blocks and give them back.
const max_refusals = 3

// What a Client does before it asks again. It naps while the leader is fast and its own turn is far
// off.
internal table Wait | pauses: Int {
  pause             | 1
  nap               | 10
}

// After leaders have been slow, nobody waits for a while. That's a truce, and each is longer than
// the last until a leader is fast again.
const longest_truce = 16_384

// `reports` counts all batches, and `led` those in which a leader made progress. `leader` is the
// number of the leader's latest report, and `term` counts the times that a waiter has taken over.
internal type Turns {
  reports: Int = 0,
  led: Int = 0,
  leader: Int = 0,
  term: Int = 0,
  last_due: Int = 0,
  truce_end: Int = 0,
  next_truce: Int = 0,
}

// What a Client was last told, and how many of its calls have been refused since. If it has to
// wait, its turn comes when `led` reaches `due`.
internal type Ticket {
  pub readonly wait: Wait? = none,
  report: Int = 0,
  led: Int = 0,
  term: Int = 0,
  batches_led: Int = 0,
  due: Int = 0,
  slow_pauses: Int = 0,
  refusals: Int = 0,
}

pub fn Ticket.new() -> Ticket { Ticket {} }

pub fn Ticket.count_refusal(edit self) {
  // Being refused doesn't make a Client seem to have company.
  claim @report == old @report

  @refusals += 1
}

pub fn Turns.new() -> Turns { Turns {} }

// Records that a Client has finished a batch.
pub fn Turns.report(edit self, last: Ticket) -> Ticket {
  // A Client that has the heap to itself never waits.
  claim if last.report == old @reports { result.wait is none }

  // So it's still alone at its next report, unless another Client reports or takes over first.
  claim result.report == @reports

  is_leader = last.report == @leader or last.report == @reports
  @reports += 1
  if is_leader {
    @leader = @reports
    if last.refusals > max_refusals { return @ticket(last.batches_led) }
    @led += 1
    return @ticket(min(last.batches_led + 1, turn_length))
  }

  // What it led long ago counts for less.
  ticket = @ticket(last.batches_led * 3 / 4)
  if @reports < @truce_end or @led - last.led > harmless_ratio { return ticket }

  patience = (wait_per_batch_led * last.batches_led).clamp(shortest_wait, longest_wait)
  due = min(max(@last_due, @led) + turn_length, @led + patience)
  @last_due = max(@last_due, due)
  Ticket { ..ticket, wait: :pause, due }
}

// Tells a Client that has waited whether it has to wait again.
pub fn Turns.ask_again(edit self, last: Ticket) -> Ticket {
  // Waiting doesn't make a Client seem to have company.
  claim if last.report == old @reports { result.report == @reports }

  waited = last.wait else return last
  ticket = Ticket { ..last, led: @led, term: @term, slow_pauses: 0 }
  if @reports < @truce_end { return Ticket { ..ticket, wait: none } }

  progress = @led - last.led
  is_fast = progress >= batches_per_pause * waited.pauses
  if is_fast { @next_truce = 0 }
  if @led >= last.due { return @take_lead(last) }
  if is_fast and last.due - @led > shortest_wait { return Ticket { ..ticket, wait: :nap } }

  // A leader is judged only on a whole pause of its own term, and a nap can be cut short.
  if is_fast or waited is :nap or last.term != @term { return Ticket { ..ticket, wait: :pause } }
  slow_pauses = last.slow_pauses + 1
  if progress > 0 and slow_pauses < max_slow_pauses { return Ticket { ..ticket, slow_pauses } }

  @give_up_on_leader()
  @take_lead(last)
}

// The first slow leader brings no truce, since it has often just finished or lost its core. The
// queue is only shorter by the Client that replaces it.
fn Turns.give_up_on_leader(edit self) {
  @truce_end = @reports + @next_truce
  @last_due = if @next_truce > 0 { @led } else { @last_due - turn_length }
  @next_truce = min(4 * @next_truce + 4, longest_truce)
}

// This counts as a report, so that the old leader doesn't seem to be alone at its next.
fn Turns.take_lead(edit self, last: Ticket) -> Ticket {
  @reports += 1
  @leader = @reports
  @term += 1
  @ticket(last.batches_led)
}

fn Turns.ticket(self, batches_led: Int) -> Ticket {
  Ticket { report: @reports, led: @led, term: @term, batches_led }
}
