// Keeps the voice in step with a motor that obeys its commands late.
//
// The sequencer runs ahead by the motor's lag. Each of its beats goes to the motor at once, and to
// the voice when the motor acts on it.
part toy_proofs

import ./jaw { Position, Travel, shut }
import ./listener { Listener, Request, agrees_on_syllables, goes_on, is_first, is_syllable_over }
import ./phrases { Phrase }
import ./sequencer { Beat, Sequencer, is_as_planned, is_break, is_within_syllable }
import ./servo { Servo }

pub const max_lag = 100

// The ticks between a command and the motor's response.
pub type Lag = Int where 0 <= it <= max_lag

pub data Motor { travel: Travel, lag: Lag }

// `command` is what the motor is sent now, and `beat` is what's heard and seen now.
pub data Tick { command: Position, beat: Beat }

pub type Toy {
  sequencer: Sequencer,
  ahead: Deque<Beat>,  // Commanded but not yet heard, oldest first.
  pub readonly servo: ProofOnly<Servo>,

  // A listener as of now, and after each of the beats that are ahead.
  listeners: ProofOnly<List<Listener>>,
}
  claim every beat in @ahead { is_as_planned(@sequencer.phrases, @sequencer.travel, beat) }

  // The motor is about to make the moves that are ahead.
  claim @servo.position == position_after(@ahead, @sequencer, 0)
  claim @servo.unheeded.size == @ahead.size
    and every at in 0..@ahead.size { @servo.unheeded[at] == @ahead[at].jaw.target }

  // Each beat finds the jaw where the one before left it.
  claim every at in 0..@ahead.size {
    @ahead[at].jaw.end() == position_after(@ahead, @sequencer, at + 1)
  }

  // Each beat is what the listener will expect, and so is the sequencer's next one.
  claim @listeners.size == @ahead.size + 1
  claim every at in 0..@ahead.size {
    @listeners[at].expects(@sequencer.phrases, @ahead[at])
      and @listeners[at + 1] == @listeners[at].after(@ahead[at])
  }
  claim is_in_step(@sequencer, @listeners[@ahead.size])

  // Once the lag is over, each tick of silence brings the jaw a step nearer to shut.
  claim if @listeners[0].request is some(request) {
    request.lag_left >= 0
      and (request.silence + request.lag_left <= @ahead.size
        or (request.lag_left == 0
          and @listeners[0].heard is none
          and request.silence + @servo.position <= @ahead.size + @sequencer.travel))
  }

spec fn is_in_step(planner: Sequencer, last: Listener) -> Bool {
  if last.request is some(request) {
    if not (planner.waiting is some(phrase)
        and phrase == request.phrase
        and request.lag_left == 0) {
      return false
    }

    if is_syllable_over(planner.phrases, last.heard) {
      return not is_within_syllable(planner.upcoming)
    }
  } else if planner.waiting is not none {
    return false
  }

  goes_on(planner.phrases, last.heard, planner.upcoming)
}

pub spec fn Toy.listener(self) -> Listener { @listeners[0] }

// Where the jaw will be in some ticks' time.
spec fn position_after(ahead: Deque<Beat>, planner: Sequencer, ticks: Int) -> Int {
  if ahead.get(ticks) is some(beat) { beat.jaw.start } else { planner.jaw }
}

// What a toy was built with, which never changes.
pub spec data Setup { phrases: [Phrase], travel: Travel, lag: Int }

pub spec fn Toy.setup(self) -> Setup {
  Setup { phrases: @sequencer.phrases, travel: @sequencer.travel, lag: @ahead.size }
}

const at_rest = Beat.silent(jaw.Move { start: shut, target: shut })

pub fn Toy.new(phrases: [Phrase], motor: Motor) -> Toy {
  claim result.setup() == Setup { phrases, travel: motor.travel, lag: motor.lag }
  claim result.servo.is_at_rest(motor.lag)
  claim result.listener() == Listener { heard: none, request: none }

  Toy {
    sequencer: Sequencer(phrases, motor.travel),
    ahead: Deque.of(List.filled(motor.lag, at_rest)),
    servo: proof_only(Servo { position: 0, unheeded: range_list(0, motor.lag).map(_ => 0) }),
    listeners: proof_only(
      range_list(0, motor.lag + 1).map(_ => Listener { heard: none, request: none })
    ),
  }
}

// Starts a phrase once the syllable that's being heard has finished.
pub fn Toy.request(edit self, phrase: Size) {
  claim @sequencer.waiting == phrase
  claim @listener() == (old self).listener().asking(phrase, @setup().lag)
  claim @setup() == (old self).setup()

  // The jaw's movements stand.
  claim @servo == old @servo
  claim @ahead.size == old @ahead.size and @sequencer.jaw == old @sequencer.jaw
  claim every at in 0..@ahead.size { @ahead[at].jaw == (old @ahead)[at].jaw }

  // The rest of the syllable is kept, and nothing after it.
  spec remaining = ticks_to_break(old @ahead)
  claim every at in 0..remaining { @ahead[at].note == (old @ahead)[at].note }
  claim every at in remaining..@ahead.size { @ahead[at].note is none }
  claim @sequencer.upcoming == if remaining < @ahead.size { none } else { old @sequencer.upcoming }

  // The sequencer may be past that syllable already. Its sounds from there on can be taken back,
  // but the commands that the motor has been sent can't.
  kept = ticks_to_break(@ahead)
  for at in kept..@ahead.size { @ahead.set(at, Beat.silent(@ahead[at].jaw)) }
  if kept < @ahead.size { @sequencer.stop() }
  @sequencer.request(phrase)

  // Nothing below runs. It tells the listeners of the request, and shows that they expect these
  // beats.
  @listeners = proof_only(told_of_request(@listeners, phrase, kept))
  proof break_ends_the_syllable(old self, kept)
  proof listeners_expect_the_cut(old self, phrase, kept, @ahead)
}

// Counts the beats that belong to the syllable that's being heard.
fn ticks_to_break(ahead: Deque<Beat>) -> Size {
  claim result <= ahead.size
  claim every at in 0..result { is_within_syllable(ahead[at].note) }
  claim result == ahead.size or not is_within_syllable(ahead[result].note)

  for at, beat in ahead {
    if is_break(beat.note) { return at }
  }

  ahead.size
}

pub fn Toy.tick(edit self) -> Tick {
  // Beats are heard in order, each of them exactly the lag after its command was sent.
  claim @ahead.size == old @ahead.size
  claim every at in 1..@ahead.size { @ahead[at - 1] == (old @ahead)[at] }
  claim if (old @ahead).first() is some(oldest) { result.beat == oldest }
  claim result.command == (@ahead.last() else result.beat).jaw.target
  claim if is_within_syllable(old @sequencer.upcoming) {
    (@ahead.last() else result.beat).note == old @sequencer.upcoming
  }

  // So a motor that obeys the commands is where the beat says that it is.
  claim @servo == (old @servo).after(result.command)
  claim result.beat.jaw.start == old @servo.position and result.beat.jaw.end() == @servo.position

  claim @setup() == (old self).setup()
  claim is_as_planned(@sequencer.phrases, @sequencer.travel, result.beat)
  claim result.command <= @sequencer.travel

  claim (old self).listener().expects(@sequencer.phrases, result.beat)
  claim @listener() == (old self).listener().after(result.beat)

  // However the motor is set, a request is met after no more silence than its lag and its travel.
  claim if @listener().request is some(request) {
    request.silence <= @setup().lag + @setup().travel
  }

  planned = @sequencer.tick()
  @listeners = proof_only((@listeners + [@listeners[@ahead.size].after(planned)])[1..])
  @servo = proof_only(@servo.after(planned.jaw.target))
  @ahead.push_back(planned)
  beat = @ahead.pop_front() else panic("a beat was just added")
  Tick { command: planned.jaw.target, beat }
}

// Whether all that was asked for has been said, and the jaw has shut.
pub spec fn Toy.has_finished(self) -> Bool {
  @listener().has_heard_all(@sequencer.phrases) and @servo.position == 0
}

pub fn Toy.is_idle(self) -> Bool {
  claim result == @has_finished()

  proof rests_once_finished(self, @ahead.size)
  proof request_outlasts_rest(self, @ahead.size)
  @sequencer.is_idle() and @ahead.all(beat => beat == at_rest)
}
