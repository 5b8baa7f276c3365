// The machine and its controls, where the reel is listened to and copied.
import ../session
import ./coach { Coach }
import ./controls { Controls }
import ./machine { Machine }
import ./monitor { Monitor }
import ./progress { Progress }
import ./snap_notice { SnapNotice }
import ./transport { Counter, Transport }

pub view TransferStage() {
  <div class="stage even">
    <div class="column">
      <Machine deck={session.deck} is_flipping={session.flip.running}/>
      <Counter/>
      <Transport/>
    </div>
    <div class="column desk">
      <Monitor/>
      <Controls/>
      if session.deck.tape.is_in_two() {
        <SnapNotice/>
      } else if not session.is_solo_under_way or not session.deck.is_ready() {
        // Until the tape is threaded, the note is only a reminder of that.
        <Coach/>
      }
    </div>
  </div>
  <Progress/>
}
