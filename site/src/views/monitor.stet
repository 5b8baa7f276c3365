// The screen that shows captions, and the lamps that say what's wrong with the sound.
import ../rules/captions { Caption }
import ../rules/playback { Fault }
import ../session

pub view Monitor() {
  <section class="monitor" aria-label="Captions">
    if session.is_solo_under_way and session.caption is some(caption) {
      <p class="speaker">
        if caption.words.is_empty() and session.deck.motion == :stopped { {silence()} }
      </p>
      <p class="caption">
        for i, word in caption.words key i { <span>"{word.text} "</span> }
      </p>
    } else if session.caption is some(caption) {
      <p class="speaker">{heading(caption)}</p>
      <p class="caption" class.garbled={not caption.faults.is_empty()}>
        for i, word in caption.words key i {
          <span class="voice-{word.voice}">"{word.text} "</span>
        }
      </p>
    } else {
      <p class="speaker">{silence()}</p>
      <p class="caption"></p>
    }
    if not session.is_solo_under_way { <Lamps/> }
  </section>
}

// Nobody can tell who's talking until the voice is clear.
fn heading(caption: Caption) -> Text {
  match caption.voices[..] {
    [voice] if caption.faults.is_empty() => voice.speaker
    [_] => "One voice"
    else => "{caption.voices.size} voices at once"
  }
}

fn silence() -> Str {
  match session.deck.motion {
    :stopped => "Stopped"
    :winding(_) => "Winding, with the tape lifted off the heads"
    :playing | :recording => "Only hiss"
  }
}

view Lamps() {
  <ul class="lamps">
    <Lamp class="clear" label="clear" is_lit={session.caption?.faults.is_empty() else false}/>
    for fault in Fault.all {
      <Lamp label={fault.label} is_lit={session.caption?.faults.has(fault) else false}/>
    }
  </ul>
}

view Lamp(label: Str, is_lit: Bool, ...li) {
  <li class.lit={is_lit} aria-hidden={not is_lit} ...>{label}</li>
}
