import widgets/tabs
import ./session { Stage }
import ./views/inspect_stage { InspectStage }
import ./views/map_stage { MapStage }
import ./views/thread_stage { ThreadStage }
import ./views/transfer_stage { TransferStage }

view Page() {
  <div class="room dark">
    <header class="top"><h1>"Playing an Old Tape Reel"</h1></header>
    <Workbench/>
  </div>
}

view Workbench() {
  <main>
    <tabs.Tabs
      id="stages"
      class="stages"
      aria-label="Stages"
      items={Stage.all}
      selected={session.stage}
      on.select={session.go_to(value)}
    >
      view label(stage) { {stage.label} }
    </tabs.Tabs>
    <tabs.Panel id="stages">
      match session.stage {
        :inspect => <InspectStage/>
        :thread => <ThreadStage/>
        :transfer => <TransferStage/>
        :map => <MapStage/>
      }
    </tabs.Panel>
  </main>
}
