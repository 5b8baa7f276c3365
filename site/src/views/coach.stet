// The note beside the machine that says what to try next.
import ../rules/advice { advise }
import ../session

pub view Coach() {
  live advice = advise(session.deck, session.outcomes, session.caption)

  <div class="coach paper light">
    <p role="status">{@advice.words}</p>
    if @advice == :thread {
      <button class="primary" on.click={session.go_to(:thread)}>"Go to threading"</button>
    } else if @advice is :finished | :salvaged | :end_of_side {
      <button class.primary={@advice != :end_of_side} on.click={session.go_to(:map)}>
        "See the map"
      </button>
    }
  </div>
}
