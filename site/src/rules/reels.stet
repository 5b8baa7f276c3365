// The two reels, and the tape that's wound between them.
import ./geometry { Side }

// Tape plays from the supply reel on the left to the take-up reel on the right.
pub type Reels {
  pub readonly length: Size,
  pub readonly supply: Size,
  pub readonly take_up: Size,
  pub readonly side: Side,
}
  claim @supply + @take_up == @length

pub fn Reels.new(length: Size) -> Reels {
  claim result.length == length and result.take_up == 0 and result.side == :a

  Reels { length, supply: length, take_up: 0, side: :a }
}

// Returns none if there isn't that much tape.
pub fn Reels.of(length: Size, side: Side, take_up: Size) -> Reels? {
  if take_up > length { return none }
  Reels { length, supply: length - take_up, take_up, side }
}

// The position on the tape that's at the head.
pub fn Reels.place(self) -> Size { @side.position(@take_up, @length) }

// Winds until this much is on the take-up reel, or until the tape runs out.
pub fn Reels.wind_to(edit self, counter: Int) {
  claim @length == old @length and @side == old @side
  claim @take_up == counter.clamp(0, @length)

  moved = counter.clamp(0, @length) - @take_up
  @supply -= moved
  @take_up += moved
}

// Lifts off both reels, turns them over, and puts each on the other's spindle.
pub fn Reels.flip(edit self) {
  claim @length == old @length and @side != old @side
  claim @supply == old @take_up and @take_up == old @supply
  claim @place() == old @place()

  (@supply, @take_up) = (@take_up, @supply)
  @side = @side.other()
}

// After a flip, the same winding moves the head just as far along the tape, but the other way.
pub proof fn flipping_reverses_travel(reels: Reels, steps: Size) {
  require steps <= reels.supply and steps <= reels.take_up
  claim travel(flipped(reels), steps) == -travel(reels, steps)
  claim travel(reels, steps).abs() == steps
  claim flipped(flipped(reels)) == reels
}

spec fn flipped(reels: Reels) -> Reels {
  var after = reels
  after.flip()
  after
}

spec fn travel(reels: Reels, steps: Size) -> Int {
  var after = reels
  after.wind_to(reels.take_up + steps)
  after.place() - reels.place()
}
