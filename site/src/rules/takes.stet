// What has been recorded, whatever it sounded like. Nothing here knows what's on the tape.
import ./geometry { Span, Track }
import ./survey { Pass }

// The stretches of one of the tape's own tracks that have been recorded, in order.
pub fn recorded_on(passes: [Pass], track: Track) -> List<Span> {
  claim every spot: Int {
    covers(result, spot) == any pass in passes {
      pass.is_recording
        and pass.span.from <= spot < pass.span.to
        and pass.setup.switches.are_on[if pass.setup.side == :a { track - 1 } else { 4 - track }]
    }
  }

  takes = passes.filter(it => it.is_recording and it.setup.switches.has(it.setup.side.track(track)))
  joined(takes.map(pass => pass.span).sorted_by(span => span.from))
}

fn joined(sorted: [Span]) -> List<Span> {
  proved require every later in 0..sorted.size {
    every earlier in 0..later { sorted[earlier].from <= sorted[later].from }
  }

  claim every spot: Int { covers(result, spot) == covers(sorted, spot) }

  var spans = List<Span>()
  for at, span in sorted {
    invariant if spans.last() is some(last) { at > 0 and last.from <= sorted[at - 1].from }

    if spans.last() is some(last) and span.from <= last.to {
      spans[spans.size - 1].to = max(last.to, span.to)
    } else {
      spans.push(span)
    }
  }

  spans
}

spec fn covers(spans: [Span], spot: Int) -> Bool {
  any span in spans { span.has(spot) }
}

test "takes that touch or overlap are one stretch" {
  spans = [(0, 50), (10, 20), (50, 60), (61, 70)].map(((from, to)) => Span { from, to })
  expect joined(spans) == [Span { from: 0, to: 60 }, Span { from: 61, to: 70 }]
}
