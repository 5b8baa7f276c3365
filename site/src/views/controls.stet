// The switches for the tracks and the speed, each with its meter.
import ../rules/geometry { Track, all_tracks }
import ../rules/tape { Speed }
import ../session
import ./meters { LevelMeter, PaceGauge }

pub view Controls() {
  <div class="controls">
    <div class="tracks" role="group" aria-label="Tracks">
      for track in all_tracks {
        <div><LevelMeter track={track}/><TrackSwitch track={track}/></div>
      }
    </div>
    if not session.is_solo_under_way { <PaceGauge/> }
    <div class="speeds" role="group" aria-label="Speed">
      for speed in Speed.all {
        <button aria-pressed={session.deck.speed == speed} on.click={session.set_speed(speed)}>
          "{speed.label} ips"
        </button>
      }
    </div>
  </div>
}

view TrackSwitch(track: Track) {
  <button aria-pressed={session.deck.switches.has(track)} on.click={session.toggle(track)}>
    "Track {track}"
  </button>
}
