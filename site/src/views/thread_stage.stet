// Threading: the tape is led round the machine by dragging its end, or by pressing each part.
import ../inspection
import ../rules/threading { Part, path }
import ../session
import ./machine { Machine }
import ./snap_notice { SnapNotice }
import ./tape_path { Point }

// How near the end of the tape has to come to a part for it to catch.
const catching_distance = 34.0

table instruction(part: Part) -> Str {
  :tension_arm => "Take the tape round the sprung arm that keeps it taut as it leaves the reel."
  :heads       => "Lay the brown, coated side against the heads, where they can read it."
  :capstan     => "Slip it between the steel capstan and the rubber roller, which pull it at a steady speed."
  :shutoff_arm => "Go round the arm that stops the motor if the tape goes slack."
  else         => "Wind a few turns onto the hub of the right-hand reel."
}

fn objection(part: Part) -> Str {
  match part {
    :behind_heads => "The heads read only what touches their face. Back there, you'd hear nothing."
    :under_roller => "The capstan couldn't grip it there, and the tape would run away at any speed."
    _ if session.deck.threading.has_passed(part) => "The tape has been there already."
    else => "Not yet. The tape has something else to pass first."
  }
}

pub view ThreadStage() {
  var held_end: Point? = none
  var mistake: Part? = none
  live can_thread = not session.deck.threading.is_done() and not session.deck.tape.is_in_two()

  fn lead_to(part: Part) {
    @mistake = if session.lead_tape_to(part) { none } else { some(part) }
    if session.deck.threading.is_done() { @held_end = none }
  }

  fn drag(event: PointerEvent) {
    if @held_end is none { return }
    scale = tape_path.width / event.width
    end = Point {
      x: (event.x * scale).clamp(0.0, tape_path.width),
      y: (event.y * scale).clamp(0.0, tape_path.height),
    }

    @held_end = end
    next = session.deck.threading.next() else return
    if end.distance_to(tape_path.position(next)) < catching_distance { lead_to(next) }
  }

  <div class="stage">
    <div class="picture">
      <Machine
        deck={session.deck}
        held_end={@held_end}
        on.pointermove={drag(event)}
        on.pointerup={@held_end = none}
        on.pointercancel={@held_end = none}
      >
        if @can_thread {
          end = @held_end else tape_path.resting_end(session.deck.threading.passed)
          // With both handlers, even an empty one, the end holds the pointer until it's let go. So
          // the machine hears every move and the release, even outside the picture.
          <circle
            class="tape-end"
            class.tail={session.find.is_tail_out}
            cx={end.x}
            cy={end.y}
            r="11"
            on.pointerdown={@held_end = end}
            on.pointermove={}
          />
        }
      </Machine>
      if @can_thread {
        for part in Part.all { <PartButton part={part} on.click={lead_to(part)}/> }
      }
    </div>
    <section class="paper light stack">
      <h2>"Thread the machine"</h2>
      <p>"Drag the loose end of the tape along its path, or press each part in turn."</p>
      if session.deck.tape.is_in_two() { <SnapNotice/> } else { <Steps/> }
      <div role="status">
        if @mistake is some(part) { <p class="alert warning">{objection(part)}</p> }
        if session.deck.threading.is_done() { <p class="alert success">"The tape is threaded."</p> }
      </div>
      if inspection.has_unseen_splices {
        <p class="alert warning">"There are splices on this reel that you haven't looked at."</p>
      }
      if session.deck.is_ready() {
        <button class="primary" autofocus on.click={session.go_to(:transfer)}>
          "Start the transfer"
        </button>
      }
    </section>
  </div>
}

view PartButton(part: Part, ...button) {
  at = tape_path.position(part)

  <button
    class="part plain part-{part.name}"
    class.passed={session.deck.threading.has_passed(part)}
    style.left="{at.x / tape_path.width * 100.0}%"
    style.top="{at.y / tape_path.height * 100.0}%"
    ...
  >
    <span>{part.label}</span>
  </button>
}

view Steps() {
  <ol class="steps">
    for index, part in path key index {
      <li
        class.done={session.deck.threading.has_passed(part)}
        aria-current={if index == session.deck.threading.passed { some("step") } else { none }}
      >
        {instruction(part)}
      </li>
    }
  </ol>
}
