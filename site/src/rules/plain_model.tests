// A plain model of the machine, to check the real one against. Its tape is a grid of cells, and it
// flips by really reversing that grid, so it has none of the arithmetic that could be off by one.
import ./deck { Deck, Motion }
import ./geometry { Track }
import ./playback { Fault }
import ./report { finding, replay_time }
import ./samples { sample_tape, threaded }
import ./survey { Fate, survey }
import ./tape { Speed, Tape }

type Move = listen(u8) | record(u8) | wind_to(u8) | flip | speed(Speed) | toggle(Track)

data Cell { passage: Size, offset: Size, is_forward: Bool }

data Model {
  tracks: List<List<Cell?>>,
  speeds: List<Speed>,
  fates: List<List<Fate>>,
  // For each passage, the sixtieths of a second of it that were needlessly played.
  wear: List<Int>,
  // What was wrong with each bad take of a cell.
  bad_takes: List<(Cell, Fault)> = [],
  head: Int = 0,
  is_flipped: Bool = false,
  speed: Speed = :fast,
  are_on: List<Bool> = [true, true, false, false],
  // Which passages were safe when this pass began, and how things stood when it last moved.
  were_safe: List<Bool> = [],
  last_state: Text = "",
}

fn Model.new(tape: Tape) -> Model {
  var tracks = List.filled(4, List<Cell?>.filled(tape.length, none))
  for index, passage in tape.passages {
    for track in passage.band.top..=passage.band.bottom {
      for offset in 0..passage.span.size() {
        cell = Cell { passage: index, offset, is_forward: passage.side == :a }
        tracks[track - 1][passage.span.from + offset] = cell
      }
    }
  }

  fates = tape.passages.map(passage => List.filled(passage.span.size(), Fate.unheard))
  speeds = tape.passages.map(passage => passage.speed)
  Model { tracks, speeds, fates, wear: List.filled(tape.passages.size, 0) }
}

fn Model.flip(edit self) {
  @tracks.reverse()
  for edit track in @tracks {
    track.reverse()
    for edit cell in track {
      cell = cell.map(it => Cell { ..it, is_forward: not it.is_forward })
    }
  }

  @head = @tracks[0].size - @head
  @is_flipped = not @is_flipped
}

fn Model.state(self, is_recording: Bool) -> Text {
  "{@head} {@is_flipped} {@speed.name} {is_recording} " + @are_on.map(is_on => "{is_on}").join(" ")
}

fn Model.play(edit self, steps: Int, is_recording: Bool) {
  for _ in 0..min(steps, @tracks[0].size - @head) {
    if @state(is_recording) != @last_state {
      @were_safe = @fates.map(fates => fates.all(fate => fate.is_captured))
    }

    var cells = List<Cell>()
    for track in 0..4 {
      if @are_on[track] and @tracks[track][@head] is some(cell) and not cells.has(cell) {
        cells.push(cell)
      }
    }

    for cell in cells {
      if @were_safe[cell.passage] { @wear[cell.passage] += [4, 2, 1][Int(@speeds[cell.passage])] }
      is_clear = cells.size == 1 and cell.is_forward and @speeds[cell.passage] == @speed
      @mark(cell, if not is_recording { :heard } else if is_clear { :captured } else { :garbled })
      if is_recording { @note_faults(cell, cells.size) }
    }

    @head += 1
    @last_state = @state(is_recording)
  }
}

// The fates are declared in an order in which a spot can only ever move on.
fn Model.mark(edit self, cell: Cell, fate: Fate) {
  next = if @were_safe[cell.passage] { Fate.replayed } else { fate }
  edit fates = @fates[cell.passage]
  if Int(next) > Int(fates[cell.offset]) { fates[cell.offset] = next }
}

fn Model.note_faults(edit self, cell: Cell, voices: Size) {
  if not cell.is_forward { @bad_takes.push((cell, :backward)) }
  if Int(@speed) > Int(@speeds[cell.passage]) { @bad_takes.push((cell, :too_fast)) }
  if Int(@speed) < Int(@speeds[cell.passage]) { @bad_takes.push((cell, :too_slow)) }
  if voices > 1 { @bad_takes.push((cell, :mixed)) }
}

fn Model.is_to_blame(self, passage: Size, fault: Fault) -> Bool {
  @bad_takes.any(((cell, had)) => {
    cell.passage == passage and had == fault and not @fates[passage][cell.offset].is_captured
  })
}

fn Model.make(edit self, move: Move) {
  match move {
    :listen(steps) => @play(steps, false)
    :record(steps) => @play(steps, true)
    :wind_to(counter) => @head = min(Int(counter), @tracks[0].size)
    :flip => @flip()
    :speed(speed) => @speed = speed
    :toggle(track) => @are_on[track - 1] = not @are_on[track - 1]
  }
}

fn make(edit deck: Deck, move: Move) {
  match move {
    :listen(steps) => run(edit deck, :playing, steps)
    :record(steps) => run(edit deck, :recording, steps)
    :wind_to(counter) => run(edit deck, :winding(counter), deck.tape.length)
    :flip => deck.flip()
    :speed(speed) => deck.set_speed(speed)
    :toggle(track) => deck.toggle(track)
  }
}

fn run(edit deck: Deck, motion: Motion, steps: Size) {
  deck.start(motion)
  deck.run(steps)
  deck.stop()
}

test "the deck and its map agree with a plain model" (moves: List<Move>) {
  var deck = threaded(sample_tape()), model = Model(sample_tape())

  // Random moves seldom finish a passage or repeat one, so they take turns with some that do.
  finishing: List<Move> = [:wind_to(0), :speed(:medium), :record(200), :flip, :record(200)]
  for round in [moves, finishing, moves, finishing] {
    for move in round {
      make(edit deck, move)
      model.make(move)
      expect deck.reels.take_up == model.head
    }

    outcomes = survey(deck.tape, deck.passes)
    expect outcomes.map(outcome => outcome.fates) == model.fates
    expect outcomes.map(outcome => replay_time([outcome])) == model.wear
    expect replay_time(outcomes) == model.wear.sum()
    for outcome in outcomes {
      line = finding(deck.tape, deck.passes, outcome)
      expect Fault.all.filter(fault => line.contains(fault.label))
        == Fault.all.filter(fault => model.is_to_blame(outcome.index, fault))
    }
  }
}
