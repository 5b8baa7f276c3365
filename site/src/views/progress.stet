// The strip under the machine. It shows only what has been heard, and turns over with the reel.
import ../session
import ./strip { Legend, Strip, percent }

fn wind_to_pointer(event: PointerEvent) {
  length = session.deck.tape.length
  session.start(:winding((event.x / event.width * F64(length)).round().to_int_clamped(0, length)))
}

pub view Progress() {
  reels = session.deck.reels

  <section class="progress" class.flipping={session.flip.running} aria-label="What you've heard">
    <header>
      <h2>"{session.preserved_count} of {session.outcomes.size} passages preserved"</h2>
      <Legend fates={[:captured, :garbled, :heard, :replayed, :torn]}/>
    </header>
    <Strip
      class="heard-so-far"
      key={reels.side}
      tape={session.deck.tape}
      outcomes={session.outcomes}
      side={reels.side}
      switches={session.deck.switches}
      role="presentation"
      title="Press to wind to this point"
      on.click={wind_to_pointer(event)}
    >
      <div class="head" style.left="{percent(reels.take_up, reels.length)}%"></div>
    </Strip>
  </section>
}
