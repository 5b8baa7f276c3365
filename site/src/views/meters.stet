// A level meter for each track, and a gauge of each voice's pace and direction.
import ../rules/captions { Voice }
import ../rules/geometry { Track }
import ../rules/speech
import ../session

const needle_swing = 40.0

// A meter reads its track even when that's switched off, which is how a hidden voice is found.
fn level(track: Track) -> F64 {
  spot = session.deck.sounding_spot() else return 0.0
  speech.loudness_on(session.deck.tape, session.deck.reels.side.track(track), spot)
}

pub view LevelMeter(track: Track) {
  live degrees = (needle_swing * (1.85 * level(track).sqrt() - 1.0)).round()

  <svg class="level" viewBox="0 0 120 64" role="img" aria-label="Level on track {track}">
    <rect class="face" class.lit={session.deck.switches.has(track)} width="120" height="64"/>
    <g transform="translate(60 82)">
      <path d="M-38.6 -46A60 60 0 0 1 20.5 -56.4" fill="none" stroke="#3a2c1a" stroke-width="1.5"/>
      <path d="M20.5 -56.4A60 60 0 0 1 38.6 -46" fill="none" stroke="#c23a28" stroke-width="4"/>
      for tick in 0..=8 {
        <path d="M0 -60v-6" transform="rotate({tick * 10 - 40})" stroke="#3a2c1a"/>
      }
      <text y="-28">"VU"</text>
      <path class="needle" d="M0 0v-72" style.rotate="{@degrees}deg"/>
    </g>
  </svg>
}

const paces: List<(Size, Text)> = [(1, "¼×"), (2, "½×"), (4, "as spoken"), (8, "2×"), (16, "4×")]

// Each voice is an arrow, which stands at its pace and points the way that it's running.
pub view PaceGauge() {
  live voices: List<Voice> = session.caption?.voices else []

  <ol class="pace" aria-label="Pace of the speech">
    for (pace, label) in paces key pace {
      <li class.true={pace == 4}>
        {label}
        for i, voice in @voices key i {
          if voice.pace == pace {
            <b role="img" aria-label={if voice.is_backward { "backward" } else { "forward" }}>
              if voice.is_backward { "◀" } else { "▶" }
            </b>
          }
        }
      </li>
    }
  </ol>
}
