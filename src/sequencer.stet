// Steps through a phrase's frames a tick at a time, and moves the jaw with them.
//
// All timing is decided here. The pitch never reaches this module, so it can't change a length.
import ./jaw { Move, Position, Travel, shut }
import ./phrases { Frame, Phrase }

// One tick of a frame that's being played.
pub data Note {
  phrase: Size,  // The phrase's position in the ROM.
  index: Size,   // The frame's position in the phrase.
  frame: Frame,
  elapsed: Size,
  length: Size,
  opening: Position,
  gap: Size?,  // The ticks from this frame's end to a lip-closing sound, if no vowel comes first.
} where elapsed < length

// What the toy does in one tick. There's no note between phrases.
pub data Beat { jaw: Move, note: Note? }

pub type Sequencer {
  phrases: [Phrase],
  travel: Travel,
  jaw: Position = shut,
  upcoming: Note? = none,
  waiting: Size? = none,
}

pub fn Sequencer.new(phrases: [Phrase], travel: Travel) -> Sequencer {
  Sequencer { phrases, travel }
}

// The phrase will start at the next break, in place of any other that's waiting.
pub fn Sequencer.request(edit self, phrase: Size) {
  require phrase < @phrases.size

  @waiting = phrase
}

// Drops the current phrase at once, even within a syllable.
pub fn Sequencer.stop(edit self) { @upcoming = none }

pub fn Sequencer.is_idle(self) -> Bool { @upcoming is none and @waiting is none and @jaw == shut }

pub fn Sequencer.tick(edit self) -> Beat {
  if @waiting is some(phrase) and is_break(@upcoming) { @change_to(phrase) }

  note = @upcoming
  move = if note is some(playing) {
    playing.move_from(@jaw)
  } else {
    Move { start: @jaw, target: shut }
  }

  @jaw = move.end()
  if note is some(playing) { @upcoming = @after(playing) }
  Beat { jaw: move, note }
}

// Whether a phrase can be dropped just before this note without cutting into a syllable.
pub fn is_break(note: Note?) -> Bool {
  playing = note else return true
  playing.frame.sound == :pause or (playing.elapsed == 0 and playing.frame.start is not none)
}

// If the last phrase left the jaw too far open for how this one begins, this one goes on waiting,
// in silence, while the jaw shuts.
fn Sequencer.change_to(edit self, phrase: Size) {
  if @phrases[phrase].ticks_to_closure(0) is some(ticks) and @jaw > ticks {
    @upcoming = none
  } else {
    @upcoming = @first_note(phrase, 0)
    @waiting = none
  }
}

fn Sequencer.after(self, note: Note) -> Note? {
  if note.elapsed + 1 < note.length { return Note { ..note, elapsed: note.elapsed + 1 } }
  if note.index + 1 == @phrases[note.phrase].frames.size { return none }
  @first_note(note.phrase, note.index + 1)
}

// Plans a frame, given where the jaw is as it starts.
fn Sequencer.first_note(self, phrase: Size, index: Size) -> Note {
  playing = @phrases[phrase]
  frame = playing.frames[index]
  opening = jaw.position_of(playing.opening_at(index), @travel)
  gap = playing.ticks_to_closure(index + 1)
  usual = playing.usual_ticks(index)
  length = if frame.sound.is_vowel() and gap is some(ticks) {
    jaw.vowel_ticks(usual, @jaw, opening, ticks)
  } else {
    usual
  }

  Note { phrase, index, frame, elapsed: 0, length, opening, gap }
}

fn Note.move_from(self, start: Position) -> Move {
  jaw.plan_move(start, @opening, @gap.map(ticks => @length - @elapsed - 1 + ticks))
}
