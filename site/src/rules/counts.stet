// How far along each box is, and the shelf as a whole.
import ./report { grade }
import ./survey { count_preserved, is_preserved, survey }
import ./transfer { Transfer }

pub data Count { preserved: Int, passages: Int }

// What a box says of its transfer. It's "under way" if that has work and is unfinished.
pub data Standing {
  count: Count? = none,
  is_under_way: Bool = false,
  is_solo_under_way: Bool = false,
}

// A survey is slow when there are many passes, so one serves for all of these.
pub fn standing_of(transfer: Transfer) -> Standing {
  spec tape = transfer.deck.tape
  spec passes = transfer.deck.passes
  spec is_secret = transfer.solo is some(solo) and solo.preserved_at_hand_in is none
  claim (result.count is none) == (is_secret or every pass in passes { not pass.is_recording })
  claim if result.count is some(count) {
    count.passages == tape.passages.size
      and count.preserved
        == range_list(0, tape.passages.size).count(index => is_preserved(tape, passes, index))
  }

  // Until it's handed in, nothing may show how much of a solo is preserved.
  if transfer.is_solo_under_way() { return Standing { is_solo_under_way: true } }
  if not transfer.has_work() { return Standing {} }
  outcomes = survey(transfer.deck.tape, transfer.deck.passes)
  count = Count { preserved: count_preserved(outcomes), passages: outcomes.size }
  Standing {
    count: if transfer.deck.has_recorded_pass() { count } else { none },
    is_under_way: grade(outcomes) == :unfinished,
  }
}

// Nobody takes a box for done while any of its words are torn, or were never recorded.
pub proof fn a_full_count_lacks_nothing(transfer: Transfer, index: Size, spot: Size) {
  spec (tape, passes) = (transfer.deck.tape, transfer.deck.passes)

  require index < tape.passages.size and tape.passages[index].span.has(spot)
  require tape.is_torn(spot) or not passes.any(pass => pass.is_recording and pass.span.has(spot))

  claim if standing_of(transfer).count is some(count) { count.preserved < count.passages }

  prove not is_preserved(tape, passes, index)
}

pub data Total { preserved: Int, passages: Int, reels: Size }

// This is given each box's count, or none for a box that shows none.
pub fn total_of(counts: [Count?]) -> Total? {
  claim (result is none) == every count in counts { count is none }
  claim if result is some(total) {
    total.preserved == counts.sum(count => count?.preserved else 0)
      and total.passages == counts.sum(count => count?.passages else 0)
      and total.reels == counts.count(count => count is not none)
  }

  shown = counts.filter_map(count => count)
  if shown.is_empty() { return none }
  Total {
    preserved: shown.sum(count => count.preserved),
    passages: shown.sum(count => count.passages),
    reels: shown.size,
  }
}
