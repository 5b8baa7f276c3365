// The best grade that each box has been given.
import json { Json }
import ./report { Grade }
import ./shelf { Carton }

pub data Stamp { carton: Carton, grade: Grade }
Stamp is Json

pub fn grade_on(stamps: [Stamp], carton: Carton) -> Grade? {
  stamps.first_where(stamp => stamp.carton == carton)?.grade
}

pub fn award(edit stamps: List<Stamp>, carton: Carton, grade: Grade) {
  claim rank(grade_on(stamps, carton)) >= max(rank(grade_on(old stamps, carton)), rank(grade))

  // No box gets a grade that it didn't earn, and the other boxes keep theirs.
  claim every stamp in stamps { (old stamps).has(stamp) or stamp == Stamp { carton, grade } }
  claim every other: Carton {
    other == carton or grade_on(stamps, other) == grade_on(old stamps, other)
  }

  stamps.retain(stamp => stamp.carton != carton or Int(stamp.grade) > Int(grade))
  if not stamps.any(stamp => stamp.carton == carton) { stamps.push(Stamp { carton, grade }) }
}

// The code goes by the order in which the grades are declared, and this doesn't.
spec fn rank(grade: Grade?) -> Int {
  match grade {
    none => 0
    some(:unfinished) => 1
    some(:damaged) => 2
    some(:complete) => 3
    some(:archival) => 4
  }
}
