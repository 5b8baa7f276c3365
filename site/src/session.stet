// The reel that's being worked on.
import ./rules/deck { Deck }
import ./rules/shelf { Carton }
import ./rules/threading { Part }

pub var find = Carton.net_loft.open(0)
pub var deck = Deck(@find.tape)

pub fn lead_tape_to(part: Part) -> Bool { @deck.lead_tape_to(part) }
