// Inspection: the reel is wound through by hand, which is gentle enough for any splice.
import icons { Icon }
import ../inspection
import ../rules/geometry { all_tracks }
import ../rules/recording { leader_size }
import ../rules/speech
import ../session
import ./bench { Bench }
import ./splice_card { SpliceCard }

pub view InspectStage() {
  var has_viewer = false

  <div class="stage">
    <div class="column">
      <Bench
        find={session.find}
        tape={session.deck.tape}
        reels={inspection.bench}
        has_viewer={@has_viewer and inspection.repair_step is none}
        is_at_splice={inspection.splice_in_view is not none}
        repair={inspection.repair_step}
      />
      <Winder/>
      <label>
        <input type="checkbox" role="switch" checked={edit @has_viewer}/>
        "Magnetic viewer"
      </label>
      if @has_viewer { <p class="viewer-note">{viewer_note()}</p> }
    </div>
    <section class="paper light stack">
      <h2>"Inspect the reel"</h2>
      <p class="scribble"><small>"On the box"</small>{session.find.carton.scribble}</p>
      if inspection.splice_in_view is some(index) {
        <SpliceCard index={index} joint={session.deck.tape.splices[index].joint}/>
      } else {
        <p class="tape-note">{tape_note()}</p>
      }
      if inspection.repair_step is none { <Onward/> }
    </section>
  </div>
}

view Winder() {
  <div class="winder">
    <div class="pins">
      for index, splice in session.deck.tape.splices key index {
        if splice.at <= inspection.inspected_to {
          <button
            class="small"
            class.renewed={splice.joint == :renewed}
            aria-label="Look at splice {index + 1}"
            style.left="{100.0 * F64(splice.at) / F64(inspection.bench.length)}%"
            on.click={inspection.glide_to(splice.at)}
          >
            "{index + 1}"
          </button>
        }
      }
    </div>
    <input
      type="range"
      aria-label="Wind by hand"
      min="0"
      max={inspection.bench.length}
      value={Int(inspection.bench.take_up)}
      on.input={inspection.wind_by_hand(value)}
    />
  </div>
}

view Onward() {
  is_finished = inspection.inspected_to == inspection.bench.length

  <div class="row">
    <button
      class.primary={not is_finished}
      disabled={inspection.bench.supply == 0}
      on.click={inspection.glide_to(inspection.next_stop())}
    >
      "Wind to the next splice" <Icon name={icons.chevrons_right}/>
    </button>
    <button class.primary={is_finished} on.click={session.go_to(:thread)}>
      "Go on to threading"
    </button>
  </div>
}

fn tape_note() -> Text {
  if inspection.bench.take_up <= leader_size {
    leader = if session.find.is_tail_out {
      "This leader is red, which marks the tail of a tape. Someone played it and never wound it back."
    } else {
      "This leader is green, which marks the start of a tape."
    }

    "{leader} Wind through by hand and look at every splice. A weak one will snap in the machine, and take some words with it."
  } else if inspection.bench.supply == 0 {
    count = session.deck.tape.splices.size.with_noun("splice", "splices")
    "That's the whole tape, with {count}. Press a splice's number to see it again."
  } else {
    "The tape is smooth here. Try the magnetic viewer, which shows where the tracks lie."
  }
}

fn viewer_note() -> Text {
  var bands = List<Text>()
  for track in all_tracks {
    passage = speech.passage_on(session.deck.tape, track, inspection.bench.place()) else continue
    if passage.band.top == track { bands.push(passage.band.label()) }
  }

  match bands[..] {
    [] => "Nothing is recorded at the middle of the viewer."
    [band] => "The powder shows one recording here, on {band}."
    else => "The powder shows {bands.size} separate recordings here: {bands.join(", ")}."
  }
}
