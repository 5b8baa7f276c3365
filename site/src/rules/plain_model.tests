// A plain model of the machine, to check the real one against. Its tape is a grid of cells, and it
// flips by really reversing that grid, so it has none of the arithmetic that could be off by one.
import ./geometry { Track }
import ./playback { Fault }
import ./report { Grade }
import ./survey { Fate }
import ./tape { Joint, Passage, Speed, Tape }

// `repair` remakes one splice, whatever its state, and `mend` remakes those that have snapped.
pub type Move =
  | listen(u16)
  | record(u16)
  | wind_to(u16)
  | flip
  | speed(Speed)
  | toggle(Track)
  | repair(u8)
  | mend
  | thread

pub data Cell { passage: Size, offset: Size, is_forward: Bool }

// What one pass did. The times are in sixtieths of a second.
pub data Line {
  fates_before: List<List<Fate>>,
  played: List<Cell> = [],
  gained: Int = 0,
  replayed: Int = 0,
  faults: List<Fault> = [],
}

pub data Model {
  tracks: List<List<Cell?>>,
  // Whether each place in the grid has been recorded, even if there's nothing there.
  recorded: List<List<Bool>>,
  // Before each column of cells, and after the last, the numbers of the splices that are there.
  seams: List<List<Size>>,
  joints: List<Joint>,
  speeds: List<Speed>,
  fates: List<List<Fate>>,
  // For each passage, the sixtieths of a second of it that were needlessly played.
  wear: List<Int>,
  // What was wrong with each bad take of a cell.
  bad_takes: List<(Cell, Fault)> = [],
  log: List<Line> = [],
  head: Int = 0,
  is_flipped: Bool = false,
  is_threaded: Bool = true,
  speed: Speed = :fast,
  are_on: List<Bool> = [true, true, false, false],
  // How things stood when this pass last moved.
  last_state: Text = "",
}

pub fn Model.new(tape: Tape) -> Model {
  var tracks = List.filled(4, List<Cell?>.filled(tape.length, none))
  for index, passage in tape.passages {
    for track in passage.band.top..=passage.band.bottom {
      for offset in 0..passage.span.size() {
        cell = Cell { passage: index, offset, is_forward: passage.side == :a }
        tracks[track - 1][passage.span.from + offset] = cell
      }
    }
  }

  var seams = List.filled(tape.length + 1, List<Size>())
  for number, splice in tape.splices { seams[splice.at].push(number) }

  joints = tape.splices.map(splice => splice.joint)
  fates = tape.passages.map(passage => List.filled(passage.span.size(), Fate.unheard))
  speeds = tape.passages.map(passage => passage.speed)
  recorded = List.filled(4, List.filled(tape.length, false))
  Model { tracks, recorded, seams, joints, speeds, fates, wear: List.filled(tape.passages.size, 0) }
}

fn Model.flip(edit self) {
  if not @is_threaded { return }
  @seams.reverse()
  @recorded.reverse()
  for edit track in @recorded { track.reverse() }
  @tracks.reverse()
  for edit track in @tracks {
    track.reverse()
    for edit cell in track {
      cell = cell.map(it => Cell { ..it, is_forward: not it.is_forward })
    }
  }

  @head = @tracks[0].size - @head
  @is_flipped = not @is_flipped
}

// Whether the tape survives being pulled one step. A weak splice that's at the head doesn't, unless
// it's being taken back the way it came, and the next 24 columns of cells are wiped.
fn Model.holds(edit self, is_onward: Bool) -> Bool {
  if not @is_threaded { return false }
  weak = @seams[@head].filter(number => @joints[number] is :brittle | :lifting | :oozing)
  if weak.is_empty() or is_onward == @is_flipped { return true }

  for number in weak { @joints[number] = :snapped }
  for edit track in @tracks {
    for step in 0..24 {
      column = if is_onward { @head + step } else { @head - 1 - step }
      if track[column].take() is some(cell) { @fates[cell.passage][cell.offset] = :torn }
    }
  }

  @is_threaded = false
  false
}

fn Model.wind_to(edit self, counter: Int) {
  while @head < min(counter, @tracks[0].size) and @holds(true) { @head += 1 }
  while @head > counter and @holds(false) { @head -= 1 }
}

fn Model.state(self, is_recording: Bool) -> Text {
  "{@head} {@is_flipped} {@speed.name} {is_recording} " + @are_on.map(is_on => "{is_on}").join(" ")
}

fn Model.play(edit self, steps: Int, is_recording: Bool) {
  for _ in 0..min(steps, @tracks[0].size - @head) {
    if not @holds(true) { return }
    if @state(is_recording) != @last_state { @log.push(Line { fates_before: @fates }) }

    var cells = List<Cell>()
    for track in 0..4 {
      if @are_on[track] and is_recording { @recorded[track][@head] = true }
      if @are_on[track] and @tracks[track][@head] is some(cell) and not cells.has(cell) {
        cells.push(cell)
      }
    }

    for cell in cells {
      is_clear = cells.size == 1 and cell.is_forward and @speeds[cell.passage] == @speed
      @note_in_log(cell, cells.size, is_recording and is_clear)
      @mark(cell, if not is_recording { :heard } else if is_clear { :captured } else { :garbled })
      if is_recording {
        for fault in @faults_of(cell, cells.size) { @bad_takes.push((cell, fault)) }
      }
    }

    @head += 1
    @last_state = @state(is_recording)
  }
}

fn Model.cell_time(self, passage: Size) -> Int { [4, 2, 1][Int(@speeds[passage])] }

// The fates are declared in an order in which a spot can only ever move on.
fn Model.mark(edit self, cell: Cell, fate: Fate) {
  edit fates = @fates[cell.passage]
  if Int(fate) > Int(fates[cell.offset]) { fates[cell.offset] = fate }
}

// A tear counts as if it had always been there, so this goes back over the whole log.
pub fn Model.count_wear(edit self) {
  @wear.fill(0)
  for at, line in copy @log {
    had_no_more = List.filled_by(@fates.size, passage => @has_no_more(passage, line.fates_before))
    needless = line.played.filter(cell => had_no_more[cell.passage])
    @log[at].replayed = needless.sum(cell => @cell_time(cell.passage))
    for cell in needless {
      @wear[cell.passage] += @cell_time(cell.passage)
      @mark(cell, :replayed)
    }
  }
}

fn Model.has_no_more(self, passage: Size, fates_then: [List<Fate>]) -> Bool {
  for offset, fate in fates_then[passage] {
    if not fate.is_captured and @fates[passage][offset] != :torn { return false }
  }

  true
}

fn Model.faults_of(self, cell: Cell, voices: Size) -> List<Fault> {
  var faults = List<Fault>()
  if not cell.is_forward { faults.push(:backward) }
  if Int(@speed) > Int(@speeds[cell.passage]) { faults.push(:too_fast) }
  if Int(@speed) < Int(@speeds[cell.passage]) { faults.push(:too_slow) }
  if voices > 1 { faults.push(:mixed) }
  faults
}

fn Model.note_in_log(edit self, cell: Cell, voices: Size, is_good_take: Bool) {
  (time, faults) = (@cell_time(cell.passage), @faults_of(cell, voices))
  edit line = @log[@log.size - 1]
  if is_good_take and not @fates[cell.passage][cell.offset].is_captured { line.gained += time }
  line.played.push(cell)
  for fault in faults {
    if not line.faults.has(fault) { line.faults.push(fault) }
  }
}

pub fn Line.words(self) -> Text {
  faults = Fault.all.filter(fault => @faults.has(fault)).map(fault => fault.label)
  var parts = List<Text>()
  if @gained > 0 { parts.push("captured {seconds(@gained)}") }
  match faults {
    [] => {}
    [only] => parts.push("sounded {only}")
    [first, second] => parts.push("sounded {first} and {second}")
    [first, second, third] => parts.push("sounded {first}, {second} and {third}")
    else => parts.push("sounded backward, too fast, too slow and mixed")
  }

  if @replayed > 0 { parts.push("played {seconds(@replayed)} again") }
  if parts.is_empty() { "captured nothing new" } else { parts.join(", ") }
}

fn seconds(time: Int) -> Text { "{(F64((time + 5) / 6) / 10.0).to_fixed(1)} s" }

pub fn Model.is_to_blame(self, passage: Size, fault: Fault) -> Bool {
  @bad_takes.any(((cell, had)) => {
    cell.passage == passage and had == fault and not @fates[passage][cell.offset].is_captured
  })
}

pub fn Model.transcript(self, index: Size, passage: Passage) -> Text {
  fates = if passage.side == :a { copy @fates[index] } else { @fates[index].reversed() }
  var text = ""
  for at, cells in fates.chunks(fates.size / passage.words.size) {
    letter = Char(passage.words[at])
    text += if letter == ' ' or cells.all(fate => fate.is_captured) { "{letter}" } else { "·" }
  }

  text
}

// Turns the grid until the passage runs forward, and reads off where it lies.
pub fn Model.remedy(self, passage: Size) -> Text {
  var model = copy self
  if model.tracks.any(
    track => track.any(cell => cell is some(it) and it.passage == passage and not it.is_forward)
  ) {
    model.flip()
  }

  tracks =
    [1, 2, 3, 4].filter(track => model.tracks[track - 1].any(cell => cell?.passage == passage))
  cells = model.tracks[tracks[0] - 1]
  from = cells.find_where(cell => cell?.passage == passage) else panic("it's on this track")
  to = from + @fates[passage].size
  side = if model.is_flipped { "B" } else { "A" }
  band = if tracks.size == 1 {
    "track {tracks[0]}"
  } else {
    "tracks {tracks[0]}–{tracks[tracks.size - 1]}"
  }

  "With side {side} up, record {band} alone at {@speeds[passage].label} ips, from {from} to {to} on the right reel's counter."
}

// Holds the grid with this side up, and looks for a forward voice on just these tracks.
pub fn Model.has_voice(self, is_flipped: Bool, are_on: [Bool], speed: Speed) -> Bool {
  var model = copy self
  if model.is_flipped != is_flipped { model.flip() }
  for passage, recorded_at in @speeds {
    filled = model.tracks.map(
      track => track.any(cell => cell is some(it) and it.passage == passage and it.is_forward)
    )

    if recorded_at == speed and filled == are_on and filled.has(true) { return true }
  }

  false
}

pub fn Model.time_with(self, wanted: [Fate]) -> Int {
  var time = 0
  for passage, fates in @fates {
    time += fates.count(fate => wanted.has(fate)) * @cell_time(passage)
  }

  time
}

pub fn Model.grade(self) -> Grade {
  if @time_with([:unheard, :heard, :garbled]) > 0 { return :unfinished }
  if @time_with([:torn]) > 0 { return :words_lost }
  if @wear.sum() > 120 { :complete } else { :archival }
}

pub fn Model.make(edit self, move: Move) {
  match move {
    :listen(steps) => @play(steps, false)
    :record(steps) => @play(steps, true)
    :wind_to(counter) => @wind_to(counter)
    :flip => @flip()
    :speed(speed) => @speed = speed
    :toggle(track) => @are_on[track - 1] = not @are_on[track - 1]
    :repair(number) => if number < @joints.size { @joints[number] = :renewed }
    :mend => @joints = @joints.map(joint => if joint == :snapped { Joint.renewed } else { joint })
    :thread => @is_threaded = not @joints.has(:snapped)
  }
}
