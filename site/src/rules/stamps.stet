// The best grade that each box has been given.
import json { Json }
import ./report { Grade }
import ./shelf { Carton }

// Each finished transfer has a stamp of its own, since playing on can still lower its grade. Stamps
// that were saved by earlier versions of the page name no transfer, and so never change.
pub data Stamp { carton: Carton, grade: Grade, transfer: Text? = none }
Stamp is Json

pub fn grade_on(stamps: [Stamp], carton: Carton) -> Grade? {
  claim every stamp in stamps { stamp.carton != carton or rank(result) >= rank(stamp.grade) }
  claim if result is some(best) {
    any stamp in stamps { stamp.carton == carton and stamp.grade == best }
  }

  stamps.filter(stamp => stamp.carton == carton).max_by(stamp => Int(stamp.grade))?.grade
}

pub fn award(edit stamps: List<Stamp>, carton: Carton, transfer: Text, grade: Grade) {
  // The transfer is left with just this grade, and every other stamp stays as it was.
  claim every stamp: Stamp {
    stamps.has(stamp)
      == if stamp.carton == carton and stamp.transfer == transfer {
        stamp.grade == grade
      } else {
        (old stamps).has(stamp)
      }
  }

  // No box shows less than another transfer has earned it.
  claim every stamp in old stamps {
    stamp.transfer == transfer or rank(grade_on(stamps, stamp.carton)) >= rank(stamp.grade)
  }

  // No box's stamp ever drops.
  claim every box: Carton { rank(grade_on(stamps, box)) >= rank(grade_on(old stamps, box)) }

  claim rank(grade_on(stamps, carton)) >= rank(grade)
  claim every other: Carton {
    other == carton or grade_on(stamps, other) == grade_on(old stamps, other)
  }

  stamps.retain(stamp => stamp.carton != carton or stamp.transfer != transfer)
  stamps.push(Stamp { carton, grade, transfer })
}

// The code goes by the order in which the grades are declared, and this doesn't.
spec fn rank(grade: Grade?) -> Int {
  match grade {
    none => 0
    some(:unfinished) => 1
    some(:damaged) => 2
    some(:complete) => 3
    some(:archival) => 4
  }
}
