import ./views/thread_stage { ThreadStage }

view Page() {
  <div class="room dark">
    <header class="top"><h1>"Playing an Old Tape Reel"</h1></header>
    <main><ThreadStage/></main>
  </div>
}
