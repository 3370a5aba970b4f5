// Runs the toy through a script of what to say, and when to interrupt.
import ./listener { Listener }
import ./phrases { Phrase }
import ./sequencer { is_as_planned }
import ./sounds { tick_ms }
import ./toy { Motor, Setup, Tick, Toy }

pub data Interruption { phrase: Size, at_ms: Size }

// Phrases are named by their positions in the toy's list. Those in `playlist` take turns, and wait
// for any interruption to finish.
pub data Script { playlist: List<Size>, interruptions: List<Interruption> }

// The silence after a phrase, once its jaw has shut.
const rest_ticks = 50

pub type Performance {
  pub readonly toy: Toy,
  pub readonly playlist: List<Size>,
  pub readonly interruptions: List<Interruption>,  // In order of time.
  pub readonly now_ms: Size = 0,
  played: Size = 0,           // How many of the playlist's phrases have been asked for.
  interrupted: Size = 0,      // The same, for the interruptions.
  rested: Size = rest_ticks,  // How many ticks the toy has been idle for.
}
  claim @played <= @playlist.size and @interrupted <= @interruptions.size
  claim if @rested > 0 { @toy.has_finished() }
  claim every later in 0..@interruptions.size {
    every earlier in 0..later { @interruptions[earlier].at_ms <= @interruptions[later].at_ms }
  }

  // An interruption has been asked for exactly if its time had come by the last tick.
  claim every at, each in @interruptions {
    (at < @interrupted) == (each.at_ms <= @now_ms - tick_ms)
  }

pub fn Performance.new(phrases: [Phrase], motor: Motor, script: Script) -> Performance {
  claim result.toy.setup() == Setup { phrases, travel: motor.travel, lag: motor.lag }
  claim result.toy.servo.is_at_rest(motor.lag)
  claim result.toy.listener() == Listener { heard: none, request: none }
  claim result.now_ms == 0 and result.played == 0 and result.rested == rest_ticks
  claim result.playlist == script.playlist
  claim is_permutation(result.interruptions, script.interruptions)

  Performance {
    toy: Toy(phrases, motor),
    playlist: script.playlist,
    interruptions: script.interruptions.sorted_by(each => each.at_ms),
  }
}

pub fn Performance.is_over(self) -> Bool {
  // Nothing is cut off, and nothing in the script is left out.
  claim result
    == (@toy.has_finished()
      and @rested >= rest_ticks
      and @played == @playlist.size
      and every each in @interruptions { each.at_ms <= @now_ms - tick_ms })

  @rested >= rest_ticks and @played == @playlist.size and @interrupted == @interruptions.size
}

pub fn Performance.tick(edit self) -> Tick {
  claim @toy.setup() == (old @toy).setup() and @now_ms == old @now_ms + tick_ms
  claim @playlist == old @playlist and @interruptions == old @interruptions
  claim @played == old @played + if (old self).is_playlists_turn() { 1 } else { 0 }

  // The beat is what a listener who follows the script expects.
  spec setup = (old @toy).setup()
  spec listener = (old self).listener()
  claim listener.expects(setup.phrases, result.beat)
  claim @toy.listener() == listener.after(result.beat)
  claim is_as_planned(setup.phrases, setup.travel, result.beat) and result.command <= setup.travel
  claim @rested
    == if listener.has_heard_all(setup.phrases) and result.beat.jaw.start == 0 {
      old @rested + 1
    } else {
      0
    }

  // It shows the jaw where a motor that obeys the commands has it.
  claim @toy.servo == (old @toy.servo).after(result.command)
  claim result.beat.jaw.start == old @toy.servo.position
  claim result.beat.jaw.end() == @toy.servo.position

  if @is_playlists_turn() {
    @toy.request(@playlist[@played])
    @played += 1
  }

  spec before = @toy
  while @interruptions.get(@interrupted) is some(due) and due.at_ms <= @now_ms {
    invariant old @interrupted <= @interrupted <= @interruptions.size
    invariant every at in 0..@interrupted { @interruptions[at].at_ms <= @now_ms }
    invariant @toy.setup() == before.setup() and @toy.servo == before.servo
    invariant @toy.listener()
      == if @interrupted == old @interrupted {
        before.listener()
      } else {
        before.listener().asking(@interruptions[@interrupted - 1].phrase, before.setup().lag)
      }

    @toy.request(due.phrase)
    @interrupted += 1
  }

  @rested = if @toy.is_idle() { @rested + 1 } else { 0 }
  @now_ms += tick_ms
  @toy.tick()
}

fn Performance.is_playlists_turn(self) -> Bool {
  // The playlist never cuts a phrase short, and it goes on as soon as the toy has rested for 250
  // ms.
  claim if result { @toy.has_finished() }
  claim result == (@rested * tick_ms >= 250 and @played < @playlist.size)

  @rested >= rest_ticks and @played < @playlist.size
}

// The toy's listener, once the script has made this tick's request. That's the last interruption to
// fall due since the tick before, or else the playlist's next phrase.
pub spec fn Performance.listener(self) -> Listener {
  (listener, lag) = (@toy.listener(), @toy.setup().lag)
  if @interruptions.find_last_where(each => @now_ms - tick_ms < each.at_ms <= @now_ms) is some(at) {
    return listener.asking(@interruptions[at].phrase, lag)
  }

  if @is_playlists_turn() { listener.asking(@playlist[@played], lag) } else { listener }
}

// A performance always runs the same way, so these name its moments for any code that runs it.
// They're none only if the toy would have panicked.
pub spec fn Performance.after(self, ticks: Int) -> Performance? {
  decreases ticks

  if ticks <= 0 { return self }
  (try ticked(try @after(ticks - 1))).0
}

pub spec fn Performance.tick_at(self, at: Int) -> Tick? { (try ticked(try @after(at))).1 }

pub spec fn Performance.is_at(self, start: Performance, ticks: Int) -> Bool {
  start.after(ticks) is some(expected) and identical(self, expected)
}

// Whether the performance is over after exactly this many ticks.
pub spec fn Performance.lasts(self, ticks: Int) -> Bool {
  every at in 0..=ticks { @after(at) is some(show) and show.is_over() == (at == ticks) }
}

// Proofs can't call `tick` itself, since it edits the performance. The result is optional so that a
// proof can take a panic as none.
fn ticked(before: Performance) -> (Performance, Tick)? {
  var show = copy before
  tick = show.tick()
  (show, tick)
}
