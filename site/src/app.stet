import icons { Icon }
import widgets/dialog
import widgets/shortcuts
import widgets/tabs
import ./archive
import ./boxes
import ./keyboard
import ./loudspeaker
import ./questions
import ./rules/transfer { Stage }
import ./session
import ./views/handbook { Handbook }
import ./views/inspect_stage { InspectStage }
import ./views/label_stage { LabelStage }
import ./views/map_stage { MapStage }
import ./views/saving_notices { SavingNotices }
import ./views/shelf_screen { ShelfScreen }
import ./views/thread_stage { ThreadStage }
import ./views/transfer_stage { TransferStage }

// What goes on the machine is the transfer that's in a box, unless there's no work to lose or the
// learner has said yes.
claim before session.load(next) {
  boxes.transfer_in returned next
    or questions.has_anything_to_lose returned false
    or dialog.confirm returned true
}

claim before session.hand_in() { dialog.confirm returned true }

view Page() {
  var listener = shortcuts.Listener()

  fn hear_key(event: KeyEvent) {
    if archive.is_at_shelf or session.stage != :transfer { return }

    // The listener hears a held key's repeats too, so that the browser doesn't act on them.
    press = @listener.press(event, keyboard.commands) else return
    if not event.repeat { keyboard.carry_out(press) }
  }

  <div class="room dark" on.keydown={hear_key(event)}>
    <Masthead/>
    <SavingNotices/>
    if archive.is_at_shelf { <ShelfScreen/> } else { <Workbench/> }
    <dialog.ConfirmDialog/>
  </div>
}

view Masthead() {
  <header class="top">
    if archive.is_at_shelf {
      <h1>"Playing an Old Tape Reel"</h1>
    } else {
      <button class="ghost" on.click={archive.go_to_shelf()}>
        <Icon name={icons.arrow_left}/>"Shelf"
      </button>
      <h1 tabindex="-1" autofocus>
        {session.find.carton.title}
        if session.is_solo_under_way { " " <span class="badge primary">"Solo"</span> }
      </h1>
      <FreshStarts/>
      <button
        class="ghost"
        aria-label="Sound"
        aria-pressed={not loudspeaker.is_muted}
        on.click={loudspeaker.toggle_muting()}
      >
        <Icon name={if loudspeaker.is_muted { icons.volume_x } else { icons.volume_2 }}/>
        <span class="wide-only">"Sound"</span>
      </button>
    }
    <HandbookButton/>
  </header>
}

view FreshStarts() {
  <div class="fresh-starts">
    <button class="ghost" on.click={questions.start_over()}>
      <Icon name={icons.rotate_ccw}/>"Start over"
    </button>
    if session.find.carton == :unmarked {
      <button class="ghost" on.click={questions.draw_another_reel()}>
        <Icon name={icons.dices}/>"Another reel"
      </button>
    }
    <button class="ghost" on.click={questions.go_solo()}>
      <Icon name={icons.graduation_cap}/>"Go solo"
    </button>
  </div>
}

view HandbookButton() {
  var is_open = false

  fn open() {
    session.stop()
    @is_open = true
  }

  <button class="ghost" aria-label="Handbook" on.click={open()}>
    <Icon name={icons.book_open}/><span class="wide-only">"Handbook"</span>
  </button>
  if @is_open { <Handbook on.close={@is_open = false}/> }
}

view Workbench() {
  <main>
    <tabs.Tabs
      id="stages"
      class="stages"
      aria-label="Stages"
      items={Stage.all}
      selected={session.stage}
      on.select={session.go_to(value)}
    >
      view label(stage) {
        <span class="stage-number" aria-hidden="true">"{Int(stage) + 1}"</span>
        if stage == :map and session.is_solo_under_way { "Label" } else { {stage.label} }
      }
    </tabs.Tabs>
    <tabs.Panel id="stages">
      match session.stage {
        :inspect => <InspectStage/>
        :thread => <ThreadStage/>
        :transfer => <TransferStage/>
        :map => if session.is_solo_under_way { <LabelStage/> } else { <MapStage/> }
      }
    </tabs.Panel>
  </main>
}
