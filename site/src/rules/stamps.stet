// The best grade that each box has been given.
import json { Json }
import ./report { Grade }
import ./shelf { Carton }

pub data Stamp { carton: Carton, grade: Grade }
Stamp is Json { removed = ["transfer"] }

pub fn grade_on(stamps: [Stamp], carton: Carton) -> Grade? {
  claim every stamp in stamps { stamp.carton != carton or rank(result) >= rank(stamp.grade) }
  claim if result is some(best) {
    any stamp in stamps { stamp.carton == carton and stamp.grade == best }
  }

  stamps.filter(stamp => stamp.carton == carton).max_by(stamp => Int(stamp.grade))?.grade
}

// The box's grade, if it's better than this one.
pub fn grade_above(stamps: [Stamp], carton: Carton, grade: Grade) -> Grade? {
  spec stamped = grade_on(stamps, carton)
  claim result == if rank(stamped) > rank(grade) { stamped } else { none }

  best = try grade_on(stamps, carton)
  if Int(best) > Int(grade) { best } else { none }
}

pub fn award(edit stamps: List<Stamp>, carton: Carton, grade: Grade) {
  // No box's stamp ever drops.
  claim every box: Carton {
    rank(grade_on(stamps, box)) >= rank(grade_on(old stamps, box))
  }

  claim every stamp: Stamp {
    stamps.has(stamp) == ((old stamps).has(stamp) or stamp == Stamp { carton, grade })
  }

  claim rank(grade_on(stamps, carton)) == max(rank(grade), rank(grade_on(old stamps, carton)))
  claim every other: Carton {
    other == carton or grade_on(stamps, other) == grade_on(old stamps, other)
  }

  earned = Stamp { carton, grade }
  if not stamps.has(earned) { stamps.push(earned) }
}

// The code goes by the order in which the grades are declared, and this doesn't.
spec fn rank(grade: Grade?) -> Int {
  match grade {
    none => 0
    some(:unfinished) => 1
    some(:words_lost) => 2
    some(:complete) => 3
    some(:archival) => 4
  }
}
