// The whole tape laid out flat, colored by what has become of its speech, or in a solo by what's
// been recorded.
import ../rules/geometry { Band, Side, Span, all_tracks }
import ../rules/playback { Switches }
import ../rules/survey { Fate, Outcome, Pass }
import ../rules/takes { recorded_on }
import ../rules/tape { Tape }

pub fn percent(steps: Int, length: Size) -> F64 { (100.0 * F64(steps) / F64(length)).round_to(2) }

// `coloring` is drawn under the splices and `children` over them. Other attributes go to the tape.
pub view Strip(
  tape: Tape,
  side: Side,
  switches: Switches? = none,
  coloring: view(),
  children: view(),
  ...div,
) {
  <div class="strip">
    <div class="numbers" aria-hidden="true">
      for track in all_tracks {
        <span class.on={switches?.has(track) else false}>"{track}"</span>
      }
    </div>
    <div class="tape" ...>
      for track in all_tracks {
        <div class="lane" class.on={switches?.has(track) else false}></div>
      }
      coloring()
      for i, splice in tape.splices key i {
        <div
          class="splice"
          style.left="{percent(side.position(splice.at, tape.length), tape.length)}%"
        ></div>
      }
      children()
    </div>
    <Ruler length={tape.length}/>
  </div>
}

pub view Fates(outcomes: List<Outcome>, side: Side, length: Size) {
  for outcome in outcomes {
    for i, stretch in outcome.stretches() key i {
      <Patch
        class="fate fate-{stretch.fate.name}"
        span={side.span(stretch.span, length)}
        band={side.band(outcome.passage.band)}
        length={length}
      />
    }
  }
}

// A solo's one color, for whatever was recorded.
pub view Takes(passes: List<Pass>, side: Side, length: Size) {
  for track in all_tracks {
    for i, span in recorded_on(passes, track) key i {
      <Patch
        class="fate recorded"
        span={side.span(span, length)}
        band={side.band(Band { top: track, bottom: track })}
        length={length}
      />
    }
  }
}

// The right reel's counter, which reads the same way whichever side is up.
view Ruler(length: Size) {
  <div class="ruler" aria-hidden="true">
    for quarter in 0..=4 {
      counter = length * quarter / 4
      <span style.left="{percent(counter, length)}%">"{counter}"</span>
    }
  </div>
}

// A box over part of the tape, which is given as the machine finds it.
pub view Patch(span: Span, band: Band, length: Size, children: view() = view() {}, ...div) {
  <div
    class="patch"
    style.left="{percent(span.from, length)}%"
    style.width="{percent(span.size(), length)}%"
    style.top="{(band.top - 1) * 25}%"
    style.height="{(band.bottom - band.top + 1) * 25}%"
    ...
  >
    children()
  </div>
}

table meaning(fate: Fate) -> Str {
  :captured => "Captured"
  :replayed => "Needlessly played again"
  :garbled  => "Recorded garbled"
  :heard    => "Only listened to"
  :unheard  => "Never played"
  :torn     => "Torn"
}

pub view Legend(fates: List<Fate>) {
  <ul class="legend">
    for fate in fates {
      <li><span class="fate fate-{fate.name}"></span>{meaning(fate)}</li>
    }
  </ul>
}
