// A solo's fourth stage, which takes the Map's place until the solo is handed in.
import icons { Icon }
import ../questions
import ../rules/geometry { Side, all_tracks, track_count }
import ../rules/label { Line, line_text }
import ../rules/playback { Setup, Switches }
import ../rules/solo { Refusal }
import ../rules/tape { Speed }
import ../session
import ./pass_log { PassLog }

pub view LabelStage() {
  var refusal: Refusal? = none

  fn remove(line: Line) {
    session.remove_line(line)
    @refusal = none
  }

  <div class="labeling">
    <div class="stage even">
      <section class="paper light stack">
        <h2>"Label the box"</h2>
        <p>
          "Write a line for each kind of recording on the reel: the side on which it plays forward, "
          "all the tracks that it fills with that side up, and its speed."
        </p>
        <LineForm on.add={@refusal = session.add_line(value)} on.edit={@refusal = none}/>
        <div role="status">
          if @refusal is some(refusal) { <p class="alert warning">{refusal.reason}</p> }
        </div>
      </section>
      <section class="paper light stack" tabindex="-1">
        <h2>"Your label"</h2>
        <Lines lines={session.solo?.lines else []} on.remove={remove(value)}/>
        <HandIn/>
      </section>
    </div>
    <PassLog/>
  </div>
}

view LineForm(on.add: Line, on.edit) {
  var side = Side.a
  var switches = Switches { are_on: [false; track_count] }
  var speed = Speed.slow

  <form
    on.submit={on.add(Setup { side: @side, speed: @speed, switches: @switches })}
    on.input={on.edit()}
  >
    <fieldset>
      <legend>"Side"</legend>
      for side in Side.all {
        <label>
          <input type="radio" name="side" checked={@side == side} on.change={@side = side}/>
          "Side {side.label}"
        </label>
      }
    </fieldset>
    <fieldset>
      <legend>"Tracks"</legend>
      for track in all_tracks {
        <label>
          <input
            type="checkbox"
            checked={@switches.has(track)}
            on.change={@switches.toggle(track)}
          />
          "Track {track}"
        </label>
      }
    </fieldset>
    <fieldset>
      <legend>"Speed"</legend>
      for speed in Speed.all {
        <label>
          <input type="radio" name="speed" checked={@speed == speed} on.change={@speed = speed}/>
          "{speed.label} ips"
        </label>
      }
    </fieldset>
    <div><button><Icon name={icons.plus}/>"Add line"</button></div>
  </form>
}

view Lines(lines: List<Line>, on.remove: Line) {
  if lines.is_empty() {
    <p class="muted">"It has no lines yet."</p>
  } else {
    <p class="muted">"Side / tracks / speed in ips"</p>
    <ul class="box-label" aria-label="Lines">
      for line in lines key line_text(line) {
        <li>
          <b>{line_text(line)}</b>
          <button class="small" aria-label="Remove {line_text(line)}" on.click={on.remove(line)}>
            "Remove"
          </button>
        </li>
      }
    </ul>
  }
}

view HandIn() {
  live is_ready = session.solo?.can_hand_in(session.deck) else false

  <div class="row">
    <button class="primary" disabled={not @is_ready} on.click={questions.hand_in()}>
      "Hand in"
    </button>
    if not @is_ready {
      <span class="muted">"You need a recorded pass and a line first."</span>
    }
  </div>
}
