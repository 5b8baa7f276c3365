// The screen that shows captions, and the lamps that say what's wrong with the sound.
import ../rules/captions { Caption }
import ../rules/playback { Fault }
import ../session

pub view Monitor() {
  has_help = not session.is_solo_under_way
  is_garbled = session.caption is some(caption) and not caption.faults.is_empty()

  <section class="monitor" aria-label="Captions">
    <p class="speaker">{heading()}</p>
    <p class="caption" class.garbled={has_help and is_garbled}>
      for i, word in session.caption?.words else [] key i {
        <span class={if has_help { "voice-{word.voice}" }}>
          "{word.text} "
        </span>
      }
    </p>
    if has_help { <Lamps/> }
  </section>
}

fn heading() -> Text {
  caption = session.caption else return silence()
  if not session.is_solo_under_way { return who_is_talking(caption) }

  // A solo names nobody, so its screen would be blank if it stopped where a mix has left no words.
  if caption.words.is_empty() and session.deck.motion == :stopped { silence() } else { "" }
}

// Nobody can tell who's talking until the voice is clear.
fn who_is_talking(caption: Caption) -> Text {
  match caption.voices[..] {
    [voice] if caption.faults.is_empty() => voice.speaker
    [_] => "One voice"
    else => "{caption.voices.size} voices at once"
  }
}

fn silence() -> Str {
  match session.deck.motion {
    :stopped => "Stopped"
    :winding(_) => "Winding, with the tape lifted off the heads"
    :playing | :recording => "Only hiss"
  }
}

view Lamps() {
  <ul class="lamps">
    <Lamp class="clear" label="clear" is_lit={session.caption?.faults.is_empty() else false}/>
    for fault in Fault.all {
      <Lamp label={fault.label} is_lit={session.caption?.faults.has(fault) else false}/>
    }
  </ul>
}

view Lamp(label: Str, is_lit: Bool, ...li) {
  <li class.lit={is_lit} aria-hidden={not is_lit} ...>{label}</li>
}
