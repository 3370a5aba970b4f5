// Steps through a phrase's frames a tick at a time, and moves the jaw with them.
//
// All timing is decided here. The pitch never reaches this module, so it can't change a length.
import ./jaw { Move, Position, Travel, shut }
import ./phrases { Frame, Phrase, closure_after }

// One tick of a frame that's being played.
pub data Note {
  phrase: Size,  // The phrase's position in the sequencer's list.
  index: Size,   // The frame's position in the phrase.
  frame: Frame,
  elapsed: Size,
  length: Size,
  jaw_at_start: Position,
  opening: Position,
  gap: Size?,  // The ticks from this frame's end to a lip-closing sound, if no vowel comes first.
} where elapsed < length

// What the toy does in one tick. There's no note between phrases.
pub type Beat { pub readonly jaw: Move, pub readonly note: Note? }
  // The jaw is shut from the start to the end of every p, b and m.
  claim if @note is some(note) and note.frame.sound is :p | :b | :m {
    @jaw.start == 0 and @jaw.target == 0
  }

pub fn Beat.silent(move: Move) -> Beat { Beat { jaw: move, note: none } }

pub type Sequencer {
  pub readonly phrases: [Phrase],
  pub readonly travel: Travel,
  pub readonly jaw: Position = shut,
  pub readonly upcoming: Note? = none,
  pub readonly waiting: Size? = none,
}
  claim @jaw <= @travel
  claim if @upcoming is some(note) {
    is_planned(@phrases, @travel, note)
      and can_shut_in_time(@jaw, note)
      and is_opening(@phrases, note, note.elapsed, @jaw)
  }

// The note is one of its phrase's frames. It has its usual length, unless it's the last vowel
// before a lip-closing sound and the jaw needs longer to open and shut. Then it has just that long.
pub spec fn is_planned(phrases: [Phrase], travel: Travel, note: Note) -> Bool {
  phrase = phrases.get(note.phrase) else return false
  frame = phrase.frames.get(note.index) else return false
  usual = phrase.usual_ticks(note.index)
  note.frame == frame
    and note.gap == closure_after(phrase.frames, note.index + 1)
    and note.opening == jaw.position_of(phrase.opening_at(note.index), travel)
    and note.length
      == if frame.sound.is_vowel() and note.gap is some(gap) {
        max(usual, jaw.round_trip(usual, note.jaw_at_start, note.opening) - gap)
      } else {
        usual
      }
}

// From the start of a vowel, the jaw opens at full speed until it's as wide as the vowel asks, or
// the vowel's usual length is over. No lip-closing sound cuts that short.
pub spec fn is_opening(phrases: [Phrase], note: Note, elapsed: Int, position: Int) -> Bool {
  phrase = phrases.get(note.phrase) else return false
  if note.index >= phrase.frames.size { return false }
  rise = min(note.opening - note.jaw_at_start, phrase.usual_ticks(note.index))
  is_rising = elapsed == 0 or (note.frame.sound.is_vowel() and elapsed <= rise)
  not is_rising or position == note.jaw_at_start + elapsed
}

// A beat keeps to its frame's plan, and never drives the jaw past wide open.
pub spec fn is_as_planned(phrases: [Phrase], travel: Travel, beat: Beat) -> Bool {
  if beat.jaw.start > travel or beat.jaw.target > travel { return false }
  note = beat.note else return true
  is_planned(phrases, travel, note)
    and is_opening(phrases, note, note.elapsed, beat.jaw.start)
    and is_opening(phrases, note, note.elapsed + 1, beat.jaw.end())
}

spec fn can_shut_in_time(position: Int, note: Note) -> Bool {
  if note.frame.sound.closes_lips() { return position == shut and note.opening == shut }
  gap = note.gap else return true
  position <= note.length - note.elapsed + gap
}

pub fn Sequencer.new(phrases: [Phrase], travel: Travel) -> Sequencer {
  Sequencer { phrases, travel }
}

// The phrase will start at the next break, in place of any other that's waiting.
pub fn Sequencer.request(edit self, phrase: Size) {
  require phrase < @phrases.size

  @waiting = phrase
}

// Drops the current phrase at once, even within a syllable.
pub fn Sequencer.stop(edit self) { @upcoming = none }

pub fn Sequencer.is_idle(self) -> Bool { @upcoming is none and @waiting is none and @jaw == shut }

pub fn Sequencer.tick(edit self) -> Beat {
  claim never allocates
  claim result.jaw.start == old @jaw and @jaw == result.jaw.end()
  claim is_as_planned(@phrases, @travel, result)

  // A waiting phrase cuts in exactly when no syllable is under way. It starts at once, unless the
  // jaw has to shut first.
  claim if (old @waiting) is some(phrase) and not is_within_syllable(old @upcoming) {
    match result.note {
      some(note) =>
        note.phrase == phrase and note.index == 0 and note.elapsed == 0 and @waiting is none
      none => @waiting == phrase and @upcoming is none and @jaw < old @jaw
    }
  } else {
    result.note == old @upcoming and @waiting == old @waiting
  }

  // No tick of a frame, and no frame of a phrase, is skipped.
  claim if result.note is some(note) { follows(@phrases, note, @upcoming) }

  if @waiting is some(phrase) and is_break(@upcoming) { @change_to(phrase) }

  note = @upcoming.take()
  move = if note is some(playing) {
    playing.move_from(@jaw)
  } else {
    Move { start: @jaw, target: shut }
  }

  @jaw = move.end()
  if note is some(playing) { @upcoming = @after(playing) }
  Beat { jaw: move, note }
}

pub spec fn is_within_syllable(note: Note?) -> Bool {
  note is some(playing)
    and playing.frame.sound != :pause
    and (playing.elapsed > 0 or playing.frame.start is none)
}

pub spec fn follows(phrases: [Phrase], note: Note, upcoming: Note?) -> Bool {
  phrase = phrases.get(note.phrase) else return false
  is_frame_over = note.elapsed + 1 == note.length
  next = upcoming else return is_frame_over and note.index + 1 == phrase.frames.size
  next.phrase == note.phrase
    and if is_frame_over {
      next.index == note.index + 1 and next.elapsed == 0
    } else {
      next.index == note.index
        and next.elapsed == note.elapsed + 1
        and next.length == note.length
        and next.jaw_at_start == note.jaw_at_start
    }
}

// Whether a phrase can be dropped just before this note without cutting into a syllable.
pub fn is_break(note: Note?) -> Bool {
  playing = note else return true
  playing.frame.sound == :pause or (playing.elapsed == 0 and playing.frame.start is not none)
}

// If the last phrase left the jaw too far open for how this one begins, this one goes on waiting,
// in silence, while the jaw shuts.
fn Sequencer.change_to(edit self, phrase: Size) {
  if @phrases[phrase].ticks_to_closure(0) is some(ticks) and @jaw > ticks {
    @upcoming = none
  } else {
    @upcoming = @first_note(phrase, 0)
    @waiting = none
  }
}

fn Sequencer.after(self, note: Note) -> Note? {
  if note.elapsed + 1 < note.length { return Note { ..note, elapsed: note.elapsed + 1 } }
  if note.index + 1 == @phrases[note.phrase].frames.size { return none }
  @first_note(note.phrase, note.index + 1)
}

// Plans a frame, given where the jaw is as it starts.
fn Sequencer.first_note(self, phrase: Size, index: Size) -> Note {
  claim result.phrase == phrase and result.index == index and result.elapsed == 0
  claim result.jaw_at_start == @jaw and is_planned(@phrases, @travel, result)

  playing = @phrases[phrase]
  frame = playing.frames[index]
  opening = jaw.position_of(playing.opening_at(index), @travel)
  gap = playing.ticks_to_closure(index + 1)
  usual = playing.usual_ticks(index)
  length = if frame.sound.is_vowel() and gap is some(ticks) {
    jaw.vowel_ticks(usual, @jaw, opening, ticks)
  } else {
    usual
  }

  Note { phrase, index, frame, elapsed: 0, length, jaw_at_start: @jaw, opening, gap }
}

fn Note.move_from(self, start: Position) -> Move {
  jaw.plan_move(start, @opening, @gap.map(ticks => @length - @elapsed - 1 + ticks))
}
