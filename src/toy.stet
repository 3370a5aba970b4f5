// Keeps the voice in step with a motor that obeys its commands late.
//
// The sequencer runs ahead by the motor's lag. Each of its beats goes to the motor at once, and to
// the voice when the motor acts on it.
import ./jaw { Position, Travel, shut }
import ./phrases { Phrase }
import ./sequencer { Beat, Sequencer, is_break }

pub const max_lag = 100

// The ticks between a command and the motor's response.
pub type Lag = Int where 0 <= it <= max_lag

pub data Motor { travel: Travel, lag: Lag }

// `command` is what the motor is sent now, and `beat` is what's heard and seen now.
pub data Tick { command: Position, beat: Beat }

pub type Toy {
  sequencer: Sequencer,
  ahead: Deque<Beat>,  // Commanded but not yet heard, oldest first.
}

const at_rest = Beat { jaw: jaw.Move { start: shut, target: shut }, note: none }

pub fn Toy.new(phrases: [Phrase], motor: Motor) -> Toy {
  Toy {
    sequencer: Sequencer(phrases, motor.travel),
    ahead: Deque.of(List.filled(motor.lag, at_rest)),
  }
}

// Starts a phrase once the syllable that's being heard has finished.
pub fn Toy.request(edit self, phrase: Size) {
  // The sequencer may be past that syllable already. Its sounds from there on can be taken back,
  // but the commands that the motor has been sent can't.
  var is_cut = false
  for at in 0..@ahead.size {
    is_cut = is_cut or is_break(@ahead[at].note)
    if is_cut { @ahead.set(at, Beat { jaw: @ahead[at].jaw, note: none }) }
  }

  if is_cut { @sequencer.stop() }
  @sequencer.request(phrase)
}

pub fn Toy.tick(edit self) -> Tick {
  planned = @sequencer.tick()
  @ahead.push_back(planned)
  beat = @ahead.pop_front() else panic("a beat was just added")
  Tick { command: planned.jaw.target, beat }
}

pub fn Toy.is_idle(self) -> Bool { @sequencer.is_idle() and @ahead.all(beat => beat == at_rest) }
