// The first screen, with the boxes to choose from.
import ../archive
import ../boxes
import ../marks
import ../rules/counts { Standing, total_of }
import ../rules/deck { Deck }
import ../rules/shelf { Carton }
import ../rules/threading
import ./machine { Machine }

const showpiece = playing_deck()

fn playing_deck() -> Deck {
  var deck = Deck(Carton.net_loft.open(0).tape)
  for part in threading.path { _ = deck.lead_tape_to(part) }
  deck.start(:playing)
  deck.run(200)
  deck
}

pub view ShelfScreen() {
  // The boxes and the line above them are drawn from this one list, so they can't disagree.
  live standings = Carton.all.map(carton => boxes.standing(carton))

  <main>
    <section class="hero">
      <div class="stack">
        <p class="kicker">"The Marrow Quay oral history project"</p>
        <h2>"These are the only copies, and nobody wrote down how to play them."</h2>
        <p>
          "Mend the splices, thread the machine, and work out each reel's direction, speeds and tracks. "
          "A passage is preserved only once you've recorded it "
          <b>"alone, forward and at its own speed."</b>
        </p>
        <p class="muted">
          "Never touched a tape? Start with the first box. The town and its people are invented."
        </p>
      </div>
      <div class="showpiece"><Machine deck={showpiece}/></div>
    </section>
    if total_of(@standings.map(standing => standing.count)) is some(total) {
      <p class="so-far">
        "So far: {total.preserved} of {total.passages} passages preserved, "
        "on {total.reels.with_noun("reel")}."
      </p>
    }
    <ul class="shelf" aria-label="Boxes">
      for at, carton in Carton.all key at {
        <li><CartonButton carton={carton} standing={@standings[at]}/></li>
      }
    </ul>
  </main>
}

view CartonButton(carton: Carton, standing: Standing) {
  <button class="carton plain light carton-{carton.name}" on.click={archive.choose(carton)}>
    <span class="lid"><span class="number">"{Int(carton) + 1}"</span></span>
    <span class="marks">
      if marks.is_passed(carton) { <span class="stamp passed">"Passed solo"</span> }
      if marks.best_grade(carton) is some(grade) {
        <span class="stamp grade-{grade.name}">{grade.label}</span>
      }
      if standing.is_solo_under_way {
        <span class="stamp">"Solo, under way"</span>
      } else if standing.is_under_way {
        <span class="stamp">"Under way"</span>
      }
    </span>
    <span class="label">
      <strong>{carton.title}</strong>
      <small>{carton.lesson}</small>
      if standing.count is some(shown) {
        <span class="count">"{shown.preserved} of {shown.passages} preserved"</span>
      }
    </span>
  </button>
}
