// Runs the toy through a script of what to say, and when to interrupt.
import ./phrases { Phrase }
import ./sounds { tick_ms }
import ./toy { Motor, Tick, Toy }

pub data Interruption { phrase: Size, at_ms: Size }

// Phrases are named by their positions in the ROM. Those in `playlist` take turns, and wait for any
// interruption to finish.
pub data Script { playlist: List<Size>, interruptions: List<Interruption> }

// The silence after a phrase, once its jaw has shut.
const rest_ticks = 50

pub fn perform<E>(phrases: [Phrase], motor: Motor, script: Script, visit: fn(Tick) fails E) {
  var playlist = Deque.of(script.playlist)
  var interruptions = Deque.of(script.interruptions.sorted_by(each => each.at_ms))
  var player = Toy(phrases, motor), now_ms = 0, rested = rest_ticks
  loop {
    if rested >= rest_ticks and playlist.pop_front() is some(phrase) { player.request(phrase) }
    while interruptions.first() is some(due) and due.at_ms <= now_ms {
      player.request(due.phrase)
      interruptions.pop_front()
    }

    rested = if player.is_idle() { rested + 1 } else { 0 }
    if rested > rest_ticks and interruptions.is_empty() { return }
    visit(player.tick())
    now_ms += tick_ms
  }
}
