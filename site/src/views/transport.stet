// The keys that move the tape, and the counter.
import icons { Icon }
import ../rules/deck { Motion }
import ../session

pub view Transport() {
  <div class="transport" role="group" aria-label="Transport">
    <MotionKey motion={session.deck.winding_for(:rewind)}>
      <Icon name={icons.rewind}/>"Rewind"
    </MotionKey>
    <MotionKey motion={session.deck.winding_for(:cue)}>
      <Icon name={icons.skip_back}/>"Cue"
    </MotionKey>
    <MotionKey motion={:playing}><Icon name={icons.play}/>"Listen"</MotionKey>
    <MotionKey motion={:recording}><Icon name={icons.circle}/>"Record"</MotionKey>
    <button class="key" disabled={session.deck.motion == :stopped} on.click={session.stop()}>
      <Icon name={icons.square}/>"Stop"
    </button>
    <MotionKey motion={session.deck.winding_for(:wind_on)}>
      <Icon name={icons.fast_forward}/>"Wind on"
    </MotionKey>
    <button class="key" disabled={not session.deck.can_flip()} on.click={session.flip()}>
      <Icon name={icons.refresh_cw}/>"Flip reel"
    </button>
  </div>
}

view MotionKey(motion: Motion, children: view()) {
  <button
    class="key"
    class.record={motion == :recording}
    aria-pressed={session.deck.motion == motion}
    disabled={not session.deck.can_start(motion)}
    on.click={session.start(motion)}
  >
    children()
  </button>
}

pub view Counter() {
  reels = session.deck.reels

  <p class="counter">
    <span>"Side " <b>{reels.side.label}</b></span>
    <span>
      "Left reel " <b>{reels.supply.zero_pad(4)}</b>
      " + right reel " <b>{reels.take_up.zero_pad(4)}</b>
      " = {reels.length}"
    </span>
  </p>
}
