// The strip under the machine. It shows only what has been heard, and turns over with the reel.
import ../session
import ./strip { Fates, Legend, Strip, Takes, percent }

fn wind_to_pointer(event: PointerEvent) {
  length = session.deck.tape.length
  session.start(:winding((event.x / event.width * F64(length)).round().to_int_clamped(0, length)))
}

pub view Progress() {
  reels = session.deck.reels

  <section
    class="progress"
    class.flipping={session.flip.running}
    aria-label={
      if session.is_solo_under_way { "What you've recorded" } else { "What you've heard" }
    }
  >
    <header>
      if session.is_solo_under_way {
        <h2>"What you've recorded"</h2>
      } else {
        <h2>"{session.preserved_count} of {session.outcomes.size} passages preserved"</h2>
        <Legend fates={[:captured, :garbled, :heard, :replayed, :torn]}/>
      }
    </header>
    <Strip
      class="heard-so-far"
      key={reels.side}
      tape={session.deck.tape}
      side={reels.side}
      switches={session.deck.switches}
      role="presentation"
      title="Press to wind to this point"
      on.click={wind_to_pointer(event)}
    >
      view coloring() {
        if session.is_solo_under_way {
          <Takes passes={session.deck.passes} side={reels.side} length={reels.length}/>
        } else {
          <Fates outcomes={session.outcomes} side={reels.side} length={reels.length}/>
        }
      }
      <div class="head" style.left="{percent(reels.take_up, reels.length)}%"></div>
    </Strip>
  </section>
}
