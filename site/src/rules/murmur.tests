import ../testing/samples { threaded }
import ./shelf { Carton }

test "a voice is an octave higher at twice its speed, and silent once the tape stops" {
  var deck = threaded(Carton.net_loft.open(0).tape)
  deck.start(:playing)
  deck.run(55)
  [fast] = tones(deck) else panic("only Edith is on tracks 1 and 2")
  deck.set_speed(:medium)
  [right] = tones(deck) else panic("only Edith is on tracks 1 and 2")
  expect 170.0 < right.pitch_hz < 250.0 and right.loudness > 0.5
  expect fast.pitch_hz == 2.0 * right.pitch_hz and fast.low_hz == 2.0 * right.low_hz

  deck.toggle(4)
  expect tones(deck).map(it => it.track) == [1, 3]
  deck.start(:winding(0))
  expect tones(deck).is_empty()
  deck.stop()
  expect tones(deck).is_empty()
}
