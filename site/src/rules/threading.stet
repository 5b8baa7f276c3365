// The path that the tape takes from one reel to the other.

pub table Part | label: Str {
  tension_arm  | "Tension arm"
  heads        | "Face of the heads"
  capstan      | "Capstan gap"
  shutoff_arm  | "Shut-off arm"
  hub          | "Take-up hub"
  behind_heads | "Behind the heads"
  under_roller | "Under the roller"
}

// The two parts that aren't here are the mistakes that beginners make most.
pub const path: List<Part> = [:tension_arm, :heads, :capstan, :shutoff_arm, :hub]

pub type Threading { pub readonly passed: Size = 0 }
  claim @passed <= path.size

pub fn Threading.new() -> Threading {
  claim result.passed == 0

  Threading {}
}

pub fn Threading.of(passed: Size) -> Threading? {
  if passed > path.size { return none }
  Threading { passed }
}

pub fn Threading.next(self) -> Part? { path.get(@passed) }

pub fn Threading.is_done(self) -> Bool { @passed == path.size }

pub fn Threading.has_passed(self, part: Part) -> Bool { path[..@passed].has(part) }

// Returns false, and leaves the tape where it was, unless this part comes next.
pub fn Threading.lead_to(edit self, part: Part) -> Bool {
  claim result == (path.get(old @passed) == part)
  claim @passed == old @passed + (if result { 1 } else { 0 })

  if @next() != part { return false }
  @passed += 1
  true
}
