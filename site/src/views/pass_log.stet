// The table of every pass that the tape has made over the head.
import fields
import extra/data_table
import ../rules/report
import ../rules/survey { Pass }
import ../rules/tape { Tape }
import ../session

data Row {
  number: Int,
  kind: Text,
  side: Text,
  speed: Text,
  tracks: Text,
  counter: Text,
  effect: Text,
}

Row is fields.Fields

const columns = [
  data_table.column("number", "Pass", width: 90),
  data_table.column("kind", "Kind", width: 130),
  data_table.column("side", "Side", width: 90),
  data_table.column("speed", "Speed", sortable: false, width: 110),
  data_table.column("tracks", "Tracks", sortable: false, width: 130),
  data_table.column("counter", "Counter", sortable: false, width: 130),
  data_table.column("effect", "What it did", sortable: false, cell_class: "wrap"),
]

fn row(tape: Tape, passes: [Pass], at: Size) -> Row {
  pass = passes[at]
  span = pass.setup.side.span(pass.span, tape.length)
  tracks = pass.setup.switches.tracks().map(track => "{track}")
  Row {
    number: at + 1,
    kind: if pass.is_recording { "Recorded" } else { "Listened" },
    side: pass.setup.side.label,
    speed: "{pass.setup.speed.label} ips",
    tracks: if tracks.is_empty() { "none" } else { tracks.join(" + ") },
    counter: "{span.from} to {span.to}",
    effect: if session.is_solo_under_way { "" } else { report.effect(tape, passes, at) },
  }
}

pub view PassLog() {
  live rows =
    List.filled_by(session.deck.passes.size, at => row(session.deck.tape, session.deck.passes, at))
  live shown = columns.filter(it => it.field != "effect" or not session.is_solo_under_way)
  live table = data_table.table(@rows, it => "{it.number}", @shown, is_paged: false)

  <section class="stack">
    <h2>"Your passes"</h2>
    <data_table.Table table={@table} label="Your passes" empty="You haven't played the tape yet."/>
  </section>
}
