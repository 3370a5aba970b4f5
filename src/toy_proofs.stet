// The steps that prove the toy's claims. The program runs none of this.
part of toy

// Each listener now waits for the phrase, and hears only silence after the first `kept` beats.
spec fn told_of_request(listeners: [Listener], phrase: Int, kept: Int) -> List<Listener> {
  lag = listeners.size - 1
  range_list(0, lag + 1).map(at => Listener {
    heard: if at <= kept { listeners[at].heard } else { none },
    request: Request { phrase, lag_left: lag - at, silence: max(at - kept, 0) },
  })
}

// The beats before the toy's next break are just those in which a listener hears the syllable go
// on.
proof fn break_ends_the_syllable(toy: Toy, kept: Int) {
  require kept == ticks_to_break(toy.ahead)

  spec (phrases, listeners, ahead) = (toy.sequencer.phrases, toy.listeners, toy.ahead)
  claim every at in 0..kept {
    not is_syllable_over(phrases, listeners[at].heard)
      and goes_on(phrases, listeners[at].heard, ahead[at].note)
      and ahead[at].note is some(note)
      and not is_first(note)
  } by {
    // The toy finds the break by looking ahead, and a listener by looking back.
    agrees_on_syllables(listeners[at], phrases, toy.sequencer.travel, ahead[at])
  }

  claim if kept < ahead.size { is_syllable_over(phrases, listeners[kept].heard) }
}

// So once they're told of a request, the listeners expect those beats and then silence, which is
// what `cut` has.
proof fn listeners_expect_the_cut(toy: Toy, phrase: Int, kept: Int, cut: Deque<Beat>) {
  require kept == ticks_to_break(toy.ahead), cut.size == toy.ahead.size
  require every at in 0..kept { cut[at] == toy.ahead[at] }
  require every at in kept..cut.size { cut[at].note is none }

  spec told = told_of_request(toy.listeners, phrase, kept)
  claim every at in 0..cut.size {
    told[at].expects(toy.sequencer.phrases, cut[at]) and told[at + 1] == told[at].after(cut[at])
  }

  break_ends_the_syllable(toy, kept)
}

// These two are for `is_idle`. If a toy has finished, every beat that's ahead is at rest.
proof fn rests_once_finished(toy: Toy, ticks: Int) {
  require 0 <= ticks <= toy.ahead.size

  claim if toy.has_finished() {
    toy.listeners[ticks].has_heard_all(toy.sequencer.phrases)
      and position_after(toy.ahead, toy.sequencer, ticks) == 0
      and every at in 0..ticks { toy.ahead[at] == at_rest }
  }

  if ticks > 0 { rests_once_finished(toy, ticks - 1) }
}

// And if every beat is at rest, a request that's waiting now is still waiting after them.
proof fn request_outlasts_rest(toy: Toy, ticks: Int) {
  require 0 <= ticks <= toy.ahead.size

  claim if toy.listener().request is not none
      and every at in 0..ticks { toy.ahead[at] == at_rest } {
    toy.listeners[ticks].request is not none
  }

  if ticks > 0 { request_outlasts_rest(toy, ticks - 1) }
}
