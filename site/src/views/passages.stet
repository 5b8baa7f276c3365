// What was said on the reel, as far as it has been captured.
import ../rules/interviews
import ../rules/report
import ../rules/survey { Outcome }
import ../session

pub view Passages() {
  live speakers = Set.of(session.outcomes.map(outcome => outcome.passage.speaker))

  <section class="interviews" aria-label="Transcripts">
    for speaker in @speakers {
      <article class="paper light stack">
        <h3>"{speaker}, " <span>{interviews.by_speaker(speaker).trade}</span></h3>
        for outcome in session.outcomes {
          if outcome.passage.speaker == speaker { <Entry outcome={outcome}/> }
        }
      </article>
    }
  </section>
}

view Entry(outcome: Outcome) {
  deck = session.deck

  <div class="entry" class.preserved={outcome.is_preserved}>
    <b>"{outcome.index + 1}"</b>
    <div>
      <p class="words">{report.transcript(outcome)}</p>
      <p class="finding">{report.finding(deck.tape, deck.passes, outcome)}</p>
      if outcome.has_more_to_capture() {
        <details>
          <summary>"How to capture passage {outcome.index + 1}"</summary>
          <p>{report.remedy(outcome.passage, deck.tape.length)}</p>
        </details>
      }
    </div>
  </div>
}
