// Where things are on a tape, and what turning it over does to them.
//
// Distances are in steps of an eighth of an inch, and a *spot* is one step of tape. Places on the
// tape are always given as they lie with side A up, which is how the reel comes out of its box.

pub const track_count = 4

// Tracks are numbered from the top edge.
pub type Track = Int where 1 <= it <= track_count
pub const all_tracks: List<Track> = [1, 2, 3, 4]

pub table Side | label: Str {
  a            | "A"
  b            | "B"
}

// The spots from `from` up to `to`, which isn't included.
pub data Span { from: Size, to: Size } where from <= to

// The tracks that a recording fills: one, two or all four.
pub data Band { top: Track, bottom: Track } where top <= bottom

pub fn Span.size(self) -> Int { @to - @from }

pub fn Span.has(self, spot: Int) -> Bool { @from <= spot < @to }

pub fn Span.overlaps(self, other: Span) -> Bool { max(@from, other.from) < min(@to, other.to) }

pub fn Band.has(self, track: Track) -> Bool { @top <= track <= @bottom }

pub fn Band.overlaps(self, other: Band) -> Bool { @top <= other.bottom and other.top <= @bottom }

pub fn Band.label(self) -> Text {
  if @top == @bottom { "track {@top}" } else { "tracks {@top}–{@bottom}" }
}

pub fn Side.other(self) -> Side {
  claim result != self

  if self == :a { :b } else { :a }
}

// The next four functions take a place on the tape, and say where the machine finds it when this
// side is up. Each is its own inverse, so it also goes from the machine back to the tape.

pub fn Side.track(self, track: Track) -> Track {
  if self == :a { track } else { track_count + 1 - track }
}

// A position lies between two spots, as the head and a splice do.
pub fn Side.position(self, position: Size, length: Size) -> Size {
  require position <= length

  if self == :a { position } else { length - position }
}

pub fn Side.band(self, band: Band) -> Band {
  claim every track: Track { result.has(@track(track)) == band.has(track) }

  if self == :a { band } else { Band { top: @track(band.bottom), bottom: @track(band.top) } }
}

pub fn Side.span(self, span: Span, length: Size) -> Span {
  require span.to <= length
  claim result.size() == span.size()

  if self == :a { span } else { Span { from: length - span.to, to: length - span.from } }
}

pub proof fn flipping_reverses_tracks() {
  claim every track: Track { Side.a.track(track) == track }
  claim Side.b.track(1) == 4 and Side.b.track(2) == 3
  claim Side.b.track(3) == 2 and Side.b.track(4) == 1
}

// The first spot becomes the last, and nothing shifts by even one step.
pub proof fn flipping_reverses_spots(span: Span, length: Size, spot: Size) {
  require span.to <= length
  claim Side.b.span(span, length).has(length - 1 - spot) == span.has(spot)
}

pub proof fn flipping_twice_changes_nothing(side: Side, band: Band, span: Span, length: Size) {
  require span.to <= length
  claim side.other().other() == side
  claim side.band(side.band(band)) == band
  claim side.span(side.span(span, length), length) == span
}
