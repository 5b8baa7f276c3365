import ../testing/samples { line }
import ./geometry { Side }
import ./plain_model { Model }
import ./shelf { Carton }
import ./tape { Speed }

fn missing_from(carton: Carton, lines: [Line]) -> List<Text> {
  missing(lines, carton.open(0).tape.passages).map(line_text)
}

test "a blank label misses each right line once: side A first, then by track, then slowest first" {
  expect missing_from(:net_loft, []) == ["A / 1+2 / 3¾", "B / 1+2 / 3¾"]
  expect missing_from(:flood, []) == ["B / 1+2+3+4 / 3¾", "B / 1+2+3+4 / 7½"]
  expect missing_from(:market, []) == ["A / 1 / 3¾", "A / 3 / 3¾", "B / 1 / 1⅞", "B / 3 / 3¾"]
  expect missing_from(:reused, [line(:a, [1, 2], :fast)])
    == ["A / 1 / 1⅞", "A / 2 / 3¾", "A / 2 / 7½", "B / 1+2 / 3¾", "B / 1+2 / 7½"]
}

test "a line is wrong with too few tracks or too many, and may be seen from the wrong side" {
  (loft, market) = (Carton.net_loft.open(0).tape.passages, Carton.market.open(0).tape.passages)
  expect mark(line(:a, [1, 2], :medium), loft) == :right
  expect mark(line(:a, [1], :medium), loft) == :wrong
  expect mark(line(:a, [1, 2, 3], :medium), loft) == :wrong
  expect mark(line(:a, [1, 2], :fast), loft) == :wrong
  expect mark(line(:a, [3, 4], :medium), loft) == :wrong_side
  expect mark(line(:a, [4], :slow), market) == :wrong_side
  expect mark(line(:a, [1, 3], :medium), market) == :wrong
  expect mark(line(:a, [1, 2], :fast), Carton.reused.open(0).tape.passages) == :wrong
}

test "a line is marked as the plain model finds it" (
  carton: Carton,
  seed: u32,
  side: Side,
  speed: Speed,
) {
  set_time_limit(2m)
  tape = carton.open(seed).tape
  (model, lacking) = (Model(tape), missing([], tape.passages))
  bands: List<List<Track>> = [[1], [2], [3], [4], [1, 2], [3, 4], [1, 3], [1, 2, 3, 4]]
  for tracks in bands {
    written = line(side, tracks, speed)
    on = written.switches.are_on
    expected: Mark = if model.has_voice(side == :b, on, speed) {
      :right
    } else if model.has_voice(side == :a, on.reversed(), speed) {
      :wrong_side
    } else {
      :wrong
    }

    expect mark(written, tape.passages) == expected and lacking.has(written) == (expected == :right)
  }
}
