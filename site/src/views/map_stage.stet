// The map of the whole reel: what was captured, missed or needlessly played again.
import ../archive
import ../marks
import ../rules/geometry { Side }
import ../rules/report { captured_time, missed_time, replay_time, seconds_text }
import ../session
import ./pass_log { PassLog }
import ./passages { Passages }
import ./strip { Fates, Legend, Patch, Strip }
import ./verdict_card { VerdictCard }

pub view MapStage() {
  if session.deck.has_recorded_pass() {
    <div class="report">
      if session.verdict is some(verdict) { <VerdictCard verdict={verdict}/> }
      <Summary/>
      <TapeMap/>
      <Passages/>
      <PassLog/>
    </div>
  } else {
    <div class="blank paper light stack">
      <h2>"There's nothing to map yet"</h2>
      <p>
        "Record a pass, and this will show the whole reel, with what you captured and what you missed."
      </p>
      <button class="primary" on.click={session.go_to(:transfer)}>"Go to the machine"</button>
    </div>
  }
}

view Summary() {
  outcomes = session.outcomes

  <section class="summary paper light">
    <div>
      <h2 class="stamp grade-{session.grade.name}">{session.grade.label}</h2>
      <p>{session.grade.detail}</p>
      if marks.best_above(session.find.carton, session.grade) is some(best) {
        <p class="best">"Best so far: " <b>{best.label}</b></p>
      }
    </div>
    <dl>
      <Figure label="Passages preserved" amount="{session.preserved_count} of {outcomes.size}"/>
      <Figure label="Captured" amount={seconds_text(captured_time(outcomes))}/>
      <Figure label="Missed" amount={seconds_text(missed_time(outcomes))}/>
      <Figure label="Played again" amount={seconds_text(replay_time(outcomes))}/>
    </dl>
    if session.grade == :unfinished {
      <button class="primary" on.click={session.go_to(:transfer)}>"Back to the machine"</button>
    } else {
      <button class="primary" on.click={archive.go_to_shelf()}>"Choose another box"</button>
    }
  </section>
}

view Figure(label: Str, amount: Str) {
  <div><dt>{label}</dt><dd>{amount}</dd></div>
}

view TapeMap() {
  var side = session.deck.reels.side
  live length = session.deck.tape.length

  <section class="map">
    <header>
      <h2>"Map of the tape"</h2>
      <div class="segmented" role="group" aria-label="Draw the map with">
        for choice in Side.all {
          <button aria-pressed={@side == choice} on.click={@side = choice}>
            "Side {choice.label} up"
          </button>
        }
      </div>
    </header>
    <Strip tape={session.deck.tape} side={@side}>
      view coloring() {
        <Fates outcomes={session.outcomes} side={@side} length={@length}/>
      }
      for outcome in session.outcomes {
        passage = outcome.passage
        <Patch
          class="tag"
          span={@side.span(passage.span, @length)}
          band={@side.band(passage.band)}
          length={@length}
        >
          <span>
            if passage.side == @side { "{outcome.index + 1} ▶" } else { "◀ {outcome.index + 1}" }
            <i>" at {passage.speed.label}"</i>
          </span>
        </Patch>
      }
    </Strip>
    <Legend fates={[:captured, :replayed, :garbled, :heard, :unheard, :torn]}/>
  </section>
}
