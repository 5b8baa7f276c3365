// The picture of the inspection bench: two hand winders, and the tape between them, enlarged.
import ../rules/geometry { track_count }
import ../rules/recording { leader_size }
import ../rules/reels { Reels }
import ../rules/repair { RepairStep }
import ../rules/shelf { Find }
import ../rules/speech
import ../rules/tape { Joint, Tape, tear_size }
import ./machine { Materials, Reel }
import ./tape_path { Point }

// The close-up is drawn about its middle, with this many units to a step and to a track.
const step_width = 6
const track_height = 40
const half_height = track_height * track_count / 2

const viewer_radius = 112

pub view Bench(
  find: Find,
  tape: Tape,
  reels: Reels,
  has_viewer: Bool,
  is_at_splice: Bool,
  repair: RepairStep?,
) {
  <svg class="bench" viewBox="0 0 720 430" role="img" aria-label="The tape, under a magnifier">
    <Materials/>
    <linearGradient id="sheen" x2="0" y2="1">
      <stop offset="0" stop-color="#fff" stop-opacity="0.04"/>
      <stop offset="0.25" stop-color="#fff" stop-opacity="0.2"/>
      <stop offset="0.6" stop-color="#000" stop-opacity="0"/>
      <stop offset="1" stop-color="#000" stop-opacity="0.3"/>
    </linearGradient>
    <rect width="720" height="430" rx="14" fill="#27403a"/>
    <path d="M342 152L0 205V395H720V205L378 152z" fill="#fff" opacity="0.07"/>
    <Winders reels={reels}/>
    <text class="note" x="18" y="418">"The tape between the guides, enlarged"</text>
    <g transform="translate(360 300)">
      // The tape that's still to come is on the left, as it is on the winders.
      <g transform="scale(-1 1) translate({-reels.place() * step_width} 0)">
        <Enlargement find={find} tape={tape}/>
      </g>
      if repair is some(step) and step != :clean { <SplicingBlock is_butted={step == :join}/> }
      if has_viewer {
        <g class="viewer" class.lifted={is_at_splice}>
          <Viewer tape={tape} place={reels.place()}/>
        </g>
      }
    </g>
  </svg>
}

view Winders(reels: Reels) {
  left = tape_path.pack_radius(reels.supply, reels.length)
  right = tape_path.pack_radius(reels.take_up, reels.length)

  <g transform="scale(0.5)">
    <path
      d="M260 {180.0 + left}L620 304H820L1180 {180.0 + right}"
      fill="none"
      stroke="#d0803f"
      stroke-width="6"
    />
    for x in [620, 820] { <circle cx={x} cy="288" r="14" fill="url(#steel)"/> }
    <Reel
      center={Point { x: 260.0, y: 180.0 }}
      radius={left}
      degrees={tape_path.pack_degrees(reels.supply, reels.length)}
      label={reels.side}
    />
    <Reel
      center={Point { x: 1180.0, y: 180.0 }}
      radius={right}
      degrees={-tape_path.pack_degrees(reels.take_up, reels.length)}
      label={none}
    />
  </g>
}

view Enlargement(find: Find, tape: Tape) {
  <Length class="oxide" from={0} steps={tape.length}/>
  <Length class="leader" class.tail={find.is_tail_out} from={-60} steps={60 + leader_size}/>
  <Length
    class="leader"
    class.tail={not find.is_tail_out}
    from={tape.length - leader_size}
    steps={60 + leader_size}
  />
  <Length class="sheen" from={-60} steps={tape.length + 120}/>
  for place in [0, tape.length] {
    <text class="printed" transform="translate({place * step_width} 7) scale(-1 1)">"LEADER"</text>
  }
  for i, splice in tape.splices key i {
    <g transform="translate({splice.at * step_width} 0)">
      if splice.has_torn { <Creases/> }
      <SplicePicture joint={splice.joint}/>
    </g>
  }
}

view Length(from: Int, steps: Int, ...rect) {
  <rect
    x={from * step_width}
    y={-half_height}
    width={steps * step_width}
    height={2 * half_height}
    ...
  />
}

view Creases() {
  for step in 0..tear_size by 4 {
    <path class="crease" d="M{step * step_width + 16} -80l-12 44l20 30l-16 40l14 46"/>
  }
}

view SplicePicture(joint: Joint) {
  if joint == :snapped {
    <path d="M8 -81l-22 40l12 30l-24 44l6 48h30l4 -44l18 -40l-8 -36l16 -42z" fill="#364d48"/>
  } else {
    <path class="cut" class.gaping={joint == :oozing} d="M36 -80L-36 80"/>
    if joint == :lifting {
      <path class="patch" d="M-78 -74H26L78 -14V74H-78z"/>
      <path d="M26 -74Q18 -30 30 -8Q56 -22 78 -14z" fill="#fffaf0" stroke="#0005"/>
    } else {
      <rect class="patch patch-{joint.name}" x="-78" y="-74" width="156" height="148"/>
    }
    if joint == :brittle {
      <path
        class="crack"
        d="M-78 -30l34 12l18 -22l30 26l34 -10l40 18M-44 -18l-8 44l30 18l-6 30M4 -14l12 46l34 6l10 36M-26 -40l6 -34"
      />
    }
    if joint == :oozing {
      for (x, y) in [(-80, -44), (-83, 6), (-78, 52), (81, -30), (84, 36), (6, -14), (-14, 34)]
          key y {
        <ellipse class="glue" cx={x} cy={y} rx="10" ry="19"/>
      }
    }
  }
}

view SplicingBlock(is_butted: Bool) {
  <rect x="-190" y="-104" width="380" height="208" rx="8" fill="url(#steel)"/>
  <g class="bare-ends" class.butted={is_butted}>
    <path class="oxide" d="M-360 -80H-36L36 80H-360z"/>
    <path class="oxide" d="M360 -80H-36L36 80H360z"/>
  </g>
}

// Iron powder gathers where the tape is magnetized, so each recording shows as a band of bars.
view Viewer(tape: Tape, place: Size) {
  <clipPath id="lens"><circle r={viewer_radius}/></clipPath>
  <g clip-path="url(#lens)">
    <Length class="fluid" from={-20} steps={40}/>
    <path d={powder(tape, place)} transform="scale(-1 1)" fill="#1d1a18"/>
  </g>
  <circle r={viewer_radius} fill="#fff1" stroke="url(#steel)" stroke-width="12"/>
  for track in 1..=track_count {
    <text x="-146" y={track * track_height - half_height - 14}>"{track}"</text>
  }
}

fn powder(tape: Tape, place: Size) -> Text {
  reach = viewer_radius / step_width + 1
  var path = ""
  for passage in tape.passages {
    top = (passage.band.top - 1) * track_height - half_height + 5
    height = (passage.band.bottom - passage.band.top + 1) * track_height - 10
    for spot in max(place - reach, passage.span.from)..min(place + reach, passage.span.to) {
      if tape.is_torn(spot) { continue }
      width = (0.3 + 4.5 * speech.timbre_at(passage, spot).loudness).to_fixed(1)
      path += "M{(spot - place) * step_width} {top}h{width}v{height}h-{width}z"
    }
  }

  path
}
