// The machine's keys, for someone at a keyboard.
import widgets/shortcuts { Command }
import ./rules/deck { Wind }
import ./rules/geometry { Track, all_tracks }
import ./rules/tape { Speed }
import ./session

pub type Press = listen | record | stop | wind(Wind) | flip | next_speed | track(Track)

const transport: List<Command<Press>> = [
  Command { id: :listen, label: "Listen", keys: "l" },
  Command { id: :record, label: "Record", keys: "r" },
  Command { id: :stop, label: "Stop", keys: "s" },
  Command { id: :wind(:rewind), label: "Rewind", keys: "b" },
  Command { id: :wind(:cue), label: "Cue", keys: "c" },
  Command { id: :wind(:wind_on), label: "Wind on", keys: "w" },
  Command { id: :flip, label: "Flip reel", keys: "f" },
  Command { id: :next_speed, label: "Next speed", keys: "v" },
]

pub const commands: List<Command<Press>> = transport + all_tracks.map(track => Command {
  id: Press.track(track),
  label: "Track {track}",
  keys: "{track}",
})

pub fn carry_out(press: Press) {
  match press {
    :listen => session.start(:playing)
    :record => session.start(:recording)
    :stop => session.stop()
    :wind(wind) => session.start(session.deck.winding_for(wind))
    :flip => session.flip()
    :next_speed => session.set_speed(Speed.all[(Int(session.deck.speed) + 1) % Speed.all.size])
    :track(track) => session.toggle(track)
  }
}
