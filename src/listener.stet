// What someone who listens to the toy may expect of it, for proofs. A listener knows only what was
// heard last and what has been asked for, and nothing of how the toy plans ahead.
import ./jaw { Travel }
import ./phrases { Phrase, closure_after }
import ./sequencer { Beat, Note, follows, is_as_planned, is_within_syllable }

// A phrase that has been asked for, and hasn't begun. `lag_left` counts down the motor's lag, and
// `silence` counts the silent ticks since the request.
pub spec data Request { phrase: Int, lag_left: Int, silence: Int }

pub spec data Listener { heard: Note?, request: Request? }

// Whether this beat is the right one to come next.
pub spec fn Listener.expects(self, phrases: [Phrase], beat: Beat) -> Bool {
  is_shutting = beat.note is none and beat.jaw.target == 0

  // A request waits for the syllable, then for the rest of the lag, and then for the jaw.
  if @request is some(request) and is_syllable_over(phrases, @heard) {
    if request.lag_left > 0 { return beat.note is none }
    if is_too_open(phrases, request.phrase, beat.jaw.start) { return is_shutting }
    return beat.note is some(note) and note.phrase == request.phrase and is_first(note)
  }

  // Otherwise a phrase goes on to its end, and silence follows.
  goes_on(phrases, @heard, beat.note) and (beat.note is not none or is_shutting)
}

// A request replaces any earlier one that's still waiting.
pub spec fn Listener.asking(self, phrase: Int, lag: Int) -> Listener {
  Listener { heard: @heard, request: Request { phrase, lag_left: lag, silence: 0 } }
}

pub spec fn Listener.after(self, beat: Beat) -> Listener {
  satisfied = Listener { heard: beat.note, request: none }
  request = @request else return satisfied
  if beat.note is some(note) and is_first(note) { return satisfied }

  lag_left = max(request.lag_left - 1, 0)
  silence = request.silence + if beat.note is none { 1 } else { 0 }
  Listener { heard: beat.note, request: Request { phrase: request.phrase, lag_left, silence } }
}

// Whether everything that was asked for has been said.
pub spec fn Listener.has_heard_all(self, phrases: [Phrase]) -> Bool {
  @request is none and goes_on(phrases, @heard, none)
}

pub spec fn goes_on(phrases: [Phrase], heard: Note?, next: Note?) -> Bool {
  if heard is some(note) { follows(phrases, note, next) } else { next is none }
}

// Whether no syllable is left unfinished once this has been heard. A pause is no syllable.
pub spec fn is_syllable_over(phrases: [Phrase], heard: Note?) -> Bool {
  note = heard else return true
  phrase = phrases.get(note.phrase) else return true
  is_frame_over = note.elapsed + 1 == note.length
  next = phrase.frames.get(if is_frame_over { note.index + 1 } else { note.index }) else return true
  next.sound == :pause or (is_frame_over and next.start is not none)
}

pub spec fn is_first(note: Note) -> Bool { note.index == 0 and note.elapsed == 0 }

// Whether a phrase that began now would reach a p, b or m before the jaw could shut, with no vowel
// to slow.
pub spec fn is_too_open(phrases: [Phrase], phrase: Int, position: Int) -> Bool {
  phrases.get(phrase) is some(waiting)
    and closure_after(waiting.frames, 0) is some(ticks)
    and position > ticks
}

// The toy looks ahead to find the end of a syllable, and a listener looks back. They agree.
pub proof fn agrees_on_syllables(
  listener: Listener,
  phrases: [Phrase],
  travel: Travel,
  beat: Beat,
) {
  require listener.expects(phrases, beat) and is_as_planned(phrases, travel, beat)

  claim is_within_syllable(beat.note) == not is_syllable_over(phrases, listener.heard)
  claim if is_within_syllable(beat.note) {
    goes_on(phrases, listener.heard, beat.note) and beat.note is some(note) and not is_first(note)
  }
}
