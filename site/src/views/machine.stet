// The picture of the tape machine.
import ../rules/deck { Deck }
import ../rules/geometry { Side }
import ../rules/reels { Reels }
import ./tape_path { Point, capstan_center, height, position, roller_center, width }

// `children` is drawn on top, in the picture's own units.
pub view Machine(
  deck: Deck,
  held_end: Point? = none,
  is_flipping: Bool = false,
  children: view() = view() {},
  ...svg,
) {
  <svg
    class="machine"
    class.engaged={deck.is_sounding()}
    viewBox="0 0 {width} {height}"
    role="img"
    aria-label="A tape machine with side {deck.reels.side.label} up"
    ...
  >
    <Chassis/>
    <Heads/>
    <Arm at={position(:tension_arm)} reach={44.0}/>
    <Arm at={position(:shutoff_arm)} reach={-44.0}/>
    <g class.flipping={is_flipping} key={deck.reels.side}>
      <Ribbon deck={deck} held_end={held_end}/>
      <BothReels reels={deck.reels}/>
    </g>
    <circle class="record-lamp" class.lit={deck.motion == :recording} cx="674" cy="446" r="7"/>
    children()
  </svg>
}

// The gradients that the machine and its reels are painted with.
pub view Materials() {
  <defs>
    <linearGradient id="plate" x1="0" y1="0" x2="1" y2="1">
      <stop offset="0" stop-color="#465a5a"/>
      <stop offset="1" stop-color="#263434"/>
    </linearGradient>
    <linearGradient id="steel" x1="0" y1="0" x2="1" y2="1">
      <stop offset="0" stop-color="#f4f2ec"/>
      <stop offset="0.45" stop-color="#aeb0ad"/>
      <stop offset="0.6" stop-color="#d9d9d3"/>
      <stop offset="1" stop-color="#858987"/>
    </linearGradient>
    <radialGradient id="pack">
      <stop offset="0.3" stop-color="#40200f"/>
      <stop offset="0.85" stop-color="#7a4120"/>
      <stop offset="1" stop-color="#95542b"/>
    </radialGradient>
  </defs>
}

view Chassis() {
  <Materials/>
  <rect width={width} height={height} rx="18" fill="#5b3a22"/>
  <rect
    x="9"
    y="9"
    width={width - 18.0}
    height={height - 18.0}
    rx="11"
    fill="url(#plate)"
    stroke="#1a120b"
  />
  <rect
    x="10"
    y={height - 146.0}
    width={width - 20.0}
    height="136"
    rx="10"
    fill="#000"
    opacity="0.2"
  />
  for i, x in [27.0, width - 27.0] key i { <circle cx={x} cy="27" r="5" fill="url(#steel)"/> }
  <text class="engraved" x="32" y="452">"HALCYON 44"</text>
  <text class="engraved" x="660" y="451" text-anchor="end">"REC"</text>
}

view Heads() {
  <rect x="246" y="338" width="148" height="30" rx="6" fill="#151b1b"/>
  for x in [262, 305, 348] {
    <path d="M{x} 352 h30 v28 q-15 20 -30 0 z" fill="url(#steel)" stroke="#111"/>
    <path d="M{x + 15} 374 v15" stroke="#333" stroke-width="1.5"/>
  }
  <circle cx={capstan_center.x} cy={capstan_center.y} r="13" fill="#151b1b"/>
  <circle cx={capstan_center.x} cy={capstan_center.y} r="7" fill="url(#steel)"/>
  <g class="pinch-roller">
    <circle cx={roller_center.x} cy={roller_center.y} r="19" fill="#0e0e0e" stroke="#3a3a3a"/>
    <circle cx={roller_center.x} cy={roller_center.y} r="9" fill="url(#steel)"/>
  </g>
}

view Arm(at: Point, reach: F64) {
  <path d="M{at.x} {at.y} l{reach} -22" stroke="#8d928f" stroke-width="9" stroke-linecap="round"/>
  <circle cx={at.x} cy={at.y} r="14.5" fill="url(#steel)" stroke="#111"/>
  <circle cx={at.x} cy={at.y} r="4" fill="#444"/>
}

view Ribbon(deck: Deck, held_end: Point?) {
  passed = deck.threading.passed
  end = held_end else tape_path.resting_end(passed)

  <path class="ribbon" d={tape_path.taut_path(deck.reels, passed)}/>
  if not deck.threading.is_done() {
    <path class="ribbon" d={tape_path.slack_path(deck.reels, passed, end)}/>
    // After a snap there's tape on both reels, and it's joined up again once that's repaired.
    if deck.tape.splices.any(splice => splice.has_torn) {
      tail = if deck.tape.is_in_two() { tape_path.below_take_up_reel } else { end }
      <path class="ribbon" d={tape_path.tail_path(deck.reels, tail)}/>
    }
  }
}

// The archive's reel is the amber one, so it changes spindles at each flip.
view BothReels(reels: Reels) {
  <Reel
    class="supply"
    center={tape_path.supply_center}
    radius={tape_path.pack_radius(reels.supply, reels.length)}
    degrees={tape_path.pack_degrees(reels.supply, reels.length)}
    label={if reels.side == :a { some(reels.side) } else { none }}
  />
  <Reel
    class="take-up"
    center={tape_path.take_up_center}
    radius={tape_path.pack_radius(reels.take_up, reels.length)}
    degrees={-tape_path.pack_degrees(reels.take_up, reels.length)}
    label={if reels.side == :b { some(reels.side) } else { none }}
  />
}

// A disc with three windows in it.
const flange = "M-148 0a148 148 0 1 0 296 0a148 148 0 1 0 -296 0z"
  + "M-26 -47L-76 -114A137 137 0 0 1 76 -114L26 -47A54 54 0 0 0 -26 -47z"
  + "M53.7 1L136.7 -8.8A137 137 0 0 1 60.7 122.8L27.7 46A54 54 0 0 0 53.7 1z"
  + "M-27.7 46L-60.7 122.8A137 137 0 0 1 -136.7 -8.8L-53.7 1A54 54 0 0 0 -27.7 46z"

pub view Reel(center: Point, radius: F64, degrees: F64, label: Side?, ...g) {
  <g transform="translate({center.x} {center.y})" ...>
    <circle cx="4" cy="7" r="149" fill="#000" opacity="0.22"/>
    <circle class="pack" r={radius.round_to(2)} fill="url(#pack)"/>
    <circle r={tape_path.hub_radius} fill="#1b1b1b"/>
    <g class="spinning" style.rotate="{degrees.round_to(1)}deg">
      <path class="flange" class.amber={label is not none} d={flange} fill-rule="evenodd"/>
      if label is some(side) {
        <rect x="-27" y="72" width="54" height="44" rx="3" fill="#f3e9d2"/>
        <text class="sticker" y="106">{side.label}</text>
      }
      <circle r="19" fill="#171717" stroke="#777"/>
      <path d="M0 0v-13M0 0l11.3 6.5M0 0l-11.3 6.5" stroke="#cfd0cb" stroke-width="4"/>
      <circle r="6" fill="url(#steel)"/>
    </g>
  </g>
}
