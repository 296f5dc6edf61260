// Plays Clients against a Turns, with no threads.

pub fn told_to(wait: Wait) -> Ticket { Ticket { wait } }

// Returns a Turns with a leader, and a Client that has just been told to wait for it.
fn one_waiting() -> (Turns, Ticket, Ticket) {
  var turns = Turns()
  leader = turns.report(Ticket())
  waiter = turns.report(Ticket())
  expect leader.wait is none and waiter.wait == :pause
  (turns, leader, waiter)
}

fn Turns.lead(edit self, edit leader: Ticket, batches: Int) {
  for _ in 0..batches {
    leader = @report(leader)
    expect leader.wait is none
  }
}

test "a Client that's alone never waits, even after another has led" {
  var turns = Turns(), first = Ticket(), second = Ticket()
  turns.lead(edit first, 100)
  turns.lead(edit second, 100)
}

test "a Client that the leader far outruns never waits" {
  var turns = Turns(), leader = Ticket(), other = Ticket()
  for _ in 0..10 {
    turns.lead(edit leader, harmless_ratio + 1)
    other = turns.report(other)
    expect other.wait is none
  }
}

test "a waiter takes over from a leader that has stopped, after one pause" {
  var (turns, _, waiter) = one_waiting()
  waiter = turns.ask_again(waiter)
  expect waiter.wait is none and turns.leader == waiter.report
}

test "a newcomer has a short wait for a fast leader, which then waits for it" {
  var (turns, leader, waiter) = one_waiting()
  turns.lead(edit leader, shortest_wait - 1)
  waiter = turns.ask_again(waiter)
  expect waiter.wait == :pause
  turns.lead(edit leader, 1)
  expect turns.ask_again(waiter).wait is none
  expect turns.report(leader).wait == :pause
}

type Player {
  ticket: Ticket = Ticket(),
  pauses_left: Int = 0,
  batches: Int = 0,
  waits: Int = 0,
  waited: Int = 0,
  longest_wait: Int = 0,
}

// Each round is as long as a pause. In one, a Client that isn't waiting finishes its speed's worth
// of batches, in step with the others.
fn play(edit turns: Turns, speeds: [Int], rounds: Int) -> List<Player> {
  var players = List.filled(speeds.size, Player {})
  for _ in 0..rounds {
    for edit player in players {
      if player.ticket.wait is none { continue }
      player.waits += 1
      player.waited += 1
      player.longest_wait = max(player.longest_wait, player.waited)
      player.pauses_left -= 1
      if player.pauses_left == 0 { player.hear(turns.ask_again(player.ticket)) }
    }

    for batch in 0..(speeds.max() else 0) {
      for at, edit player in players {
        if player.ticket.wait is none and batch < speeds[at] {
          player.batches += 1
          player.waited = 0
          player.hear(turns.report(player.ticket))
        }
      }
    }
  }

  players
}

fn Player.hear(edit self, ticket: Ticket) {
  @ticket = ticket
  @pauses_left = ticket.wait?.pauses else 0
}

test "fast Clients run one at a time, in long turns, and share the heap evenly" {
  count = each(2, 3, 4, 8)
  var turns = Turns()
  players = play(edit turns, List.filled(count, 20), 10_000)
  total = players.sum(player => player.batches)
  expect 195_000 <= total <= 205_000 and turns.term < total / 400
  expect players.all(player => player.batches * count * 4 >= total * 3)
  expect players.all(player => player.longest_wait <= longest_wait / 20 + 1)
}

test "Clients that have other work hardly wait, and take turns again once they haven't" {
  count = each(2, 4, 8)
  var turns = Turns()
  slow = play(edit turns, List.filled(count, each(1, batches_per_pause - 1)), 20_000)
  expect slow.all(player => player.waits < 20_000 / 50)
  fast = play(edit turns, List.filled(count, 20), 2000)
  expect fast.sum(player => player.batches) < 2000 * 20 + 2 * longest_truce
}

type Speed = Int where 1 <= it <= 40

test "at any mix of speeds, no Client waits for long" (speeds: [Speed; 5]) {
  var turns = Turns()
  players = play(edit turns, speeds.map(speed => Int(speed)), 1000)
  expect players.all(player => player.batches > 0)
  expect players.all(player => player.longest_wait <= longest_wait / batches_per_pause)
}
