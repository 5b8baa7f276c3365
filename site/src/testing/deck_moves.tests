// Makes the plain model's moves on a real deck, for a test that has no need of the page.
import ../rules/deck { Deck, Motion }
import ../rules/plain_model { Move }
import ../rules/shelf { Carton }
import ../rules/threading
import ../rules/transfer { Transfer }

// These get The net loft ready to record, and then record each side in turn.
pub const net_loft_ready: List<Move> = [:repair(1), :thread, :speed(:medium)]
pub const net_loft_side_a: List<Move> = net_loft_ready + [Move.record(592)]
pub const net_loft_both_sides: List<Move> = net_loft_side_a + [Move.flip, :record(592)]

// The reel starts as it comes out of its box, unrepaired and unthreaded.
pub fn transfer_after(carton: Carton, moves: [Move]) -> Transfer {
  var transfer = Transfer(carton.open(0))
  for move in moves { make(edit transfer.deck, move) }
  transfer
}

pub fn make(edit deck: Deck, move: Move) {
  match move {
    :listen(steps) => run(edit deck, :playing, steps)
    :record(steps) => run(edit deck, :recording, steps)
    :wind_to(counter) => run(edit deck, :winding(counter), deck.tape.length)
    :flip => deck.flip()
    :speed(speed) => deck.set_speed(speed)
    :toggle(track) => deck.toggle(track)
    :repair(index) => if index < deck.tape.splices.size { deck.renew_splice(index) }
    :mend => for index, splice in copy deck.tape.splices {
      if splice.joint == :snapped { deck.renew_splice(index) }
    }
    :thread => for part in threading.path { _ = deck.lead_tape_to(part) }
  }
}

fn run(edit deck: Deck, motion: Motion, steps: Size) {
  deck.start(motion)
  deck.run(steps)
  deck.stop()
}
