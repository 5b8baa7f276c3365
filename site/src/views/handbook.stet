// What a new volunteer needs to know, in one dialog.
import widgets/dialog
import widgets/shortcuts
import ../keyboard
import ../rules/geometry { Side, all_tracks }
import ../rules/playback { Fault }

pub view Handbook(on.close) {
  <dialog.Dialog class="handbook light" aria-label="Handbook" on.close={on.close()}>
    <header>
      <h2>"The volunteer's handbook"</h2>
      <button on.click={on.close()}>"Close"</button>
    </header>
    <div class="topics">
      <Splices/>
      <Speeds/>
      <Flipping/>
      <Preserving/>
      <Garble/>
      <GoingSolo/>
    </div>
    <h3>"Keys at the Transfer stage"</h3>
    <shortcuts.Sheet class="keys" commands={keyboard.commands}/>
  </dialog.Dialog>
}

view Splices() {
  <section>
    <h3>"Splices"</h3>
    <p>
      "A patch that's flat and dry will hold, even if it has yellowed. One that's cracked, lifting or "
      "oozing will snap in the machine, whether you play it or only wind it."
    </p>
  </section>
}

view Speeds() {
  <section>
    <h3>"Speeds"</h3>
    <p>
      "Speed is in inches per second, or ips, and each step doubles it. People often slowed the "
      "recorder to save tape, so one reel may have several. The gauge under the meters compares "
      "the pace that you hear with the pace that was spoken."
    </p>
  </section>
}

const names = ["Ann", "Bo", "Cy", "Di"]

view Flipping() {
  <section>
    <h3>"Tracks, and the flip"</h3>
    <p>
      "Both “sides” share one face of the tape, and run opposite ways. A voice may fill all four "
      "tracks, two or just one. A flip reverses the direction and the order of the tracks."
    </p>
    <div class="sides" aria-hidden="true">
      for side in Side.all {
        <div>
          <b>"Side {side.label} up"</b>
          for track in all_tracks {
            voice = side.track(track)
            <span class="voice-{voice}">
              "{track}  {names[voice - 1]}  "
              if (voice % 2 == 1) == (side == :a) { "▶ ▶ ▶" } else { "◀ ◀ ◀" }
            </span>
          }
        </div>
      }
    </div>
  </section>
}

view Preserving() {
  <section>
    <h3>"What counts"</h3>
    <p>
      "A passage is preserved once all of it has been recorded alone, forward and at its own speed. "
      "It may be done in pieces, and a bad take never spoils a good one. Listening is free until "
      "then. After that, playing it again is needless wear, and more than two seconds of that in "
      "all costs you the top grade. Torn words never come back, so it's needless to play a torn "
      "passage again once you have the rest of it."
    </p>
  </section>
}

table sign_of(fault: Fault) -> Str {
  :backward => "the letters run in reverse"
  :too_fast => "vowels drop out"
  :too_slow => "vowels drag on"
  :mixed    => "another voice's words cut in"
}

table sample_of(fault: Fault) -> Str {
  :backward => "yliad sten dednem eW"
  :too_fast => "W mndd nts dly"
  :too_slow => "Weee meeendeeed neeets daaaiiily"
  :mixed    => "We mended xis nets ta daily tfel"
}

view Garble() {
  <section>
    <h3>"Garbled captions"</h3>
    <p>"Here's “We mended nets daily” with each fault. Several can come at once."</p>
    <dl class="garble">
      for fault in Fault.all {
        <dt>"When it's " <b>{fault.label}</b> ", {sign_of(fault)}:"</dt>
        <dd>{sample_of(fault)}</dd>
      }
    </dl>
  </section>
}

view GoingSolo() {
  <section>
    <h3>"Going solo"</h3>
    <p>
      "A real machine gives no help. “Go solo” starts a box afresh with no lamps, gauge, note or "
      "map, so go by the words, the needles and the magnetic viewer. The strip shows what you've "
      "recorded, good or bad."
    </p>
    <p>
      "Then label the box. Each line has the side on which a voice plays forward, all the tracks "
      "that it fills with that side up, and its speed. If a voice changes speed, give it a line for "
      "each."
    </p>
    <p>
      "Handing in is final. You pass if every passage is preserved and no line is wrong or missing. "
      "Either way the help comes back, so that you can rescue what you missed."
    </p>
    <p>"Only the unmarked box is a blind test, since the other reels can be learned first."</p>
  </section>
}
