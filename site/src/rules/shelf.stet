// The boxes on the shelf, and the tape that's in each.
import json { Json }
import random
import ./geometry { Band, Side }
import ./interviews { Interview }
import ./recording { Cut, Sitting, first_quarter, full_track, half_track, third_quarter }
import ./tape { Joint, Speed, Tape }

pub table Carton | title: Str     | scribble: Str                             | lesson: Str {
  net_loft       | "The net loft" | "Mrs M. and the ferry chap. Both sides!"  | "Speed, and the other side"
  flood          | "The flood"    | "Good machine, NOT rewound. Nearly ran out." | "A reel stored tail out"
  market         | "Market day"   | "4 people on 1 reel, to save money"       | "Narrow tracks"
  reused         | "Used twice"   | "Lighthouse. DO NOT RECORD OVER (Davy!!)" | "All three speeds"
  unmarked       | "Unmarked box" | "?"                                       | "A reel drawn at random"
}

Carton is Json

// A reel that was put away without being rewound has its red tail leader on the outside.
pub data Find { carton: Carton, seed: Int, tape: Tape, is_tail_out: Bool = false }

// Only the unmarked box depends on the seed.
pub fn Carton.open(self, seed: Int) -> Find {
  match self {
    :net_loft => Find { carton: self, seed, tape: net_loft() }
    :flood => Find { carton: self, seed, tape: flood(), is_tail_out: true }
    :market => Find { carton: self, seed, tape: market() }
    :reused => Find { carton: self, seed, tape: reused() }
    :unmarked => Find { carton: self, seed, tape: unmarked(seed) }
  }
}

fn steady(interview: Interview, side: Side, band: Band, speed: Speed, delay: Size = 0) -> Sitting {
  Sitting { interview, side, band, speeds: List.filled(interview.lines.size, speed), delay }
}

fn net_loft() -> Tape {
  sittings = [
    steady(interviews.edith, :a, half_track, :medium),
    steady(interviews.tom, :b, half_track, :medium),
  ]

  recording.record(sittings, [
    Cut { percent: 22, joint: :firm },
    Cut { percent: 54, joint: :brittle },
  ])
}

fn flood() -> Tape {
  speeds: List<Speed> = [:fast, :fast, :fast, :medium]
  sitting = Sitting { interview: interviews.agnes, side: :b, band: full_track, speeds }
  cuts = [
    Cut { percent: 12, joint: :lifting },
    Cut { percent: 48, joint: :yellowed },
    Cut { percent: 83, joint: :oozing },
  ]

  recording.record([sitting], cuts)
}

fn market() -> Tape {
  sittings = [
    steady(interviews.salim, :a, first_quarter, :medium),
    steady(interviews.nell, :a, third_quarter, :medium, delay: 30),
    steady(interviews.piet, :b, first_quarter, :slow, delay: 90),
    steady(interviews.rosa, :b, third_quarter, :medium, delay: 40),
  ]
  cuts = [
    Cut { percent: 19, joint: :yellowed },
    Cut { percent: 33, joint: :oozing },
    Cut { percent: 71, joint: :brittle },
  ]

  recording.record(sittings, cuts)
}

// Davy's quarter-track recorder wiped track 1, so only half the width of Walter's interview is
// left.
fn reused() -> Tape {
  sittings = [
    Sitting {
      interview: interviews.walter,
      side: :a,
      band: Band { top: 2, bottom: 2 },
      speeds: [:fast, :medium, :medium],
    },
    steady(interviews.davy, :a, first_quarter, :slow, delay: 190),
    Sitting {
      interview: interviews.june,
      side: :b,
      band: half_track,
      speeds: [:medium, :fast],
      delay: 120,
    },
  ]
  cuts = [
    Cut { percent: 14, joint: :brittle },
    Cut { percent: 37, joint: :firm },
    Cut { percent: 58, joint: :lifting },
    Cut { percent: 80, joint: :yellowed },
  ]

  recording.record(sittings, cuts)
}

fn unmarked(seed: Int) -> Tape {
  var rng = random.new(seed)
  var people = copy interviews.all
  rng.shuffle(edit people)

  var sittings = List<Sitting>()
  bands: List<Band> = if rng.chance(0.5) { [half_track] } else { [first_quarter, third_quarter] }
  for side in Side.all {
    for band in bands {
      sittings.push(improvise(edit rng, people[sittings.size], side, band))
    }
  }

  joints: List<Joint> = [:firm, :yellowed, :brittle, :lifting, :oozing]
  var cuts = List<Cut>()
  for percent in [20, 45, 70] {
    cuts.push(Cut { percent: percent + rng.below(12), joint: joints[rng.below(joints.size)] })
  }

  recording.record(sittings, cuts)
}

// The recorder may have its speed changed once, before the last line.
fn improvise(edit rng: random.Rng, interview: Interview, side: Side, band: Band) -> Sitting {
  var sitting = steady(interview, side, band, any_speed(edit rng), delay: rng.below(80))
  if rng.chance(0.4) {
    sitting.speeds[interview.lines.size - 1] = any_speed(edit rng)
  }

  sitting
}

fn any_speed(edit rng: random.Rng) -> Speed { Speed.all[rng.below(Speed.all.size)] }
