// Where the machine's parts are in its picture, and the line that the tape takes among them.
import ../rules/reels { Reels }
import ../rules/threading { Part }

pub const width = 720.0
pub const height = 480.0

pub data Point { x: F64, y: F64 }

pub const supply_center = Point { x: 186.0, y: 168.0 }
pub const take_up_center = Point { x: 534.0, y: 168.0 }

pub const hub_radius = 46.0
const full_radius = 136.0
const guide_radius = 16.0

// The tape runs level between the two arms, at this height.
const level = 392.0

// The tape passes between the capstan and the roller that's under it.
pub const capstan_center = Point { x: 478.0, y: level - 9.0 }
pub const roller_center = Point { x: capstan_center.x, y: level + 32.0 }

pub table position(part: Part) -> Point {
  :tension_arm  => Point { x: 118.0, y: level - guide_radius }
  :heads        => Point { x: 320.0, y: level + 8.0 }
  :capstan      => Point { x: capstan_center.x, y: level }
  :shutoff_arm  => Point { x: 602.0, y: level - guide_radius }
  :hub          => take_up_center
  :behind_heads => Point { x: 346.0, y: 322.0 }
  :under_roller => Point { x: roller_center.x, y: 452.0 }
}

pub fn Point.distance_to(self, other: Point) -> F64 { (@x - other.x).hypot(@y - other.y) }

fn Point.plus(self, x: F64, y: F64) -> Point { Point { x: @x + x, y: @y + y } }

fn Point.pair(self) -> Text { "{@x.to_fixed(1)} {@y.to_fixed(1)}" }

// It's the area of a pack that grows with the tape, so the two packs' areas add up to a constant.
pub fn pack_radius(wound: Size, length: Size) -> F64 {
  share = F64(wound) / F64(length)
  (hub_radius.powi(2) + share * (full_radius.powi(2) - hub_radius.powi(2))).sqrt()
}

// Each turn adds one layer, so a reel's angle follows its radius, and an empty reel spins fastest.
pub fn pack_degrees(wound: Size, length: Size) -> F64 {
  (pack_radius(wound, length) - hub_radius) * F64(length) / 22.0
}

// The points where the tape leaves a pack and meets its guide. `outward` is -1 on the left, or 1.
fn tangent(center: Point, radius: F64, guide: Point, outward: F64) -> (Point, Point) {
  toward_guide = (guide.y - center.y).atan2(guide.x - center.x)
  angle = toward_guide - outward * ((radius - guide_radius) / center.distance_to(guide)).acos()
  (x, y) = (angle.cos(), angle.sin())
  (center.plus(x * radius, y * radius), guide.plus(x * guide_radius, y * guide_radius))
}

fn left_tangent(reels: Reels) -> (Point, Point) {
  tangent(supply_center, pack_radius(reels.supply, reels.length), position(:tension_arm), -1.0)
}

fn right_tangent(reels: Reels) -> (Point, Point) {
  tangent(take_up_center, pack_radius(reels.take_up, reels.length), position(:shutoff_arm), 1.0)
}

// The last point at which the tape is held, once it has passed this many parts.
fn last_hold(reels: Reels, passed: Size) -> Point {
  match passed {
    0 => left_tangent(reels).0
    1 => position(:tension_arm).plus(0.0, guide_radius)
    2 => Point { x: 385.0, y: level }
    3 => position(:capstan)
    4 => right_tangent(reels).1
    else => right_tangent(reels).0
  }
}

// After a snap, the tape on the take-up reel hangs down to here.
pub const below_take_up_reel = Point { x: 672.0, y: 352.0 }

// Where the end of the tape hangs while nobody is holding it. Each place is a fingertip clear of
// the parts' buttons and labels, even on a phone, where they take up more of the picture.
pub table resting_end(passed: Size) -> Point {
  0    => Point { x: 52.0, y: 330.0 }
  1    => Point { x: 224.0, y: 395.0 }
  2    => Point { x: 412.0, y: 396.0 }
  3    => Point { x: 540.0, y: 400.0 }
  else => below_take_up_reel
}

// An SVG path for the part of the tape that has been threaded.
pub fn taut_path(reels: Reels, passed: Size) -> Text {
  (leaves, meets) = left_tangent(reels)
  arc = "A{guide_radius} {guide_radius} 0 0 0"
  var path = "M{leaves.pair()}"
  if passed >= 1 {
    path += " L{meets.pair()} {arc} {last_hold(reels, 1).pair()}"
  }

  if passed >= 4 {
    path += " H{position(:shutoff_arm).x} {arc} {last_hold(reels, 4).pair()}"
  }

  "{path} L{last_hold(reels, passed).pair()}"
}

fn sag(from: Point, to: Point) -> Text {
  "M{from.pair()} Q{(from.x * 3.0 + to.x) / 4.0} {max(from.y, to.y) + 6.0} {to.pair()}"
}

pub fn slack_path(reels: Reels, passed: Size, end: Point) -> Text {
  sag(last_hold(reels, passed), end)
}

// The tape that hangs from the take-up reel after a snap.
pub fn tail_path(reels: Reels, end: Point) -> Text { sag(right_tangent(reels).0, end) }
