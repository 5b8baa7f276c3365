// Plays the voices as a wordless murmur. Each is a buzz through two filters, much as a throat is.
import browser
import random
import storage
import ./rules/geometry { all_tracks }
import ./rules/murmur { Tone }
import ./session

const voice_volume = 0.45
const hiss_volume = 0.004

// Each change takes about this many seconds, which runs the letters together without clicks.
const glide = 0.014

data Throat {
  buzz: OscillatorNode,
  low: BiquadFilterNode,
  high: BiquadFilterNode,
  volume: GainNode,
}

data Amplifier { context: AudioContext, throats: List<Throat>, hiss: GainNode }

live muting = storage.slot("is-muted", false)
pub live is_muted = @muting.value

live is_audible = session.deck.is_sounding() and not @is_muted
live tones: List<Tone> = if @is_audible { murmur.tones(session.deck) } else { [] }

// A browser allows sound only after a click or a key press, so this is built for the first play.
var amplifier: Amplifier? = none

pub fn toggle_muting() { @muting.set(not @is_muted) }

task follow_tape {
  restart on @is_audible, @tones

  if @amplifier is none and @is_audible and window.supports("AudioContext") { @amplifier = build() }
  built = @amplifier else return
  now = built.context.current_time
  built.hiss.gain.set_target_at_time(if @is_audible { hiss_volume } else { 0.0 }, now, glide)
  for i, throat in built.throats {
    shape(throat, @tones.first_where(tone => tone.track == all_tracks[i]), now)
  }
}

// Some browsers hold a new context back, or suspend it after a phone call.
task wake_amplifier {
  run while @is_audible and @amplifier is not none

  built = @amplifier else return
  await built.context.resume() catch _ { return }
}

fn shape(throat: Throat, wanted: Tone?, now: F64) {
  throat.volume.gain.set_target_at_time(voice_volume * (wanted?.loudness else 0.0), now, glide)
  tone = wanted else return
  throat.buzz.frequency.set_target_at_time(tone.pitch_hz, now, glide)
  throat.low.frequency.set_target_at_time(tone.low_hz, now, glide)
  throat.high.frequency.set_target_at_time(tone.high_hz, now, glide)
}

fn build() -> Amplifier {
  context = AudioContext()
  Amplifier {
    context,
    throats: all_tracks.map(_ => build_throat(context)),
    hiss: build_hiss(context),
  }
}

fn build_throat(context: AudioContext) -> Throat {
  buzz = OscillatorNode(context, type: :sawtooth)
  low = BiquadFilterNode(context, type: :bandpass, q: 4)
  high = BiquadFilterNode(context, type: :bandpass, q: 7)
  volume = GainNode(context, gain: 0)
  for filter in [low, high] {
    buzz.connect(filter)
    filter.connect(volume)
  }

  volume.connect(context.destination)
  buzz.start()
  Throat { buzz, low, high, volume }
}

fn build_hiss(context: AudioContext) -> GainNode {
  var rng = random.new(0)
  samples = List.filled_by(22_050, _ => F32(rng.float() * 2.0 - 1.0))
  buffer = AudioBuffer(length: samples.size, sample_rate: 22_050)
  buffer.copy_to_channel(samples, 0)

  noise = AudioBufferSourceNode(context, buffer: buffer, loop_value: true)
  volume = GainNode(context, gain: 0)
  noise.connect(volume)
  volume.connect(context.destination)
  noise.start()
  volume
}
