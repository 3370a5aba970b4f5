// The jaw's motor, and the arithmetic of getting it shut in time.
//
// A position is measured in ticks of travel from shut. So the jaw moves by one in each tick, and
// its position is also the time that it needs to shut.
import ./sounds { Percent }

pub const max_travel = 400
pub const shut = 0

pub type Position = Int where shut <= it <= max_travel

// The ticks that the motor takes from shut to wide open.
pub type Travel = Int where 1 <= it <= max_travel

// One tick of the motor.
pub data Move { start: Position, target: Position }

pub fn Move.end(self) -> Position {
  claim if @start < @target { result == @start + 1 } else { result == max(@start - 1, @target) }

  @start + (@target - @start).sign()
}

pub fn position_of(opening: Percent, travel: Travel) -> Position {
  // It's rounded up, so that a small opening isn't lost on a quick motor.
  claim result <= travel and 0 <= 100 * result - opening * travel < 100

  (opening * travel).ceil_div(100)
}

// Heads for the wanted position until it's time to shut. `spare` is the ticks between the end of
// this move and the next lip-closing sound, if one is coming.
pub fn plan_move(start: Position, wanted: Position, spare: Size?) -> Move {
  Move { start, target: if spare is some(ticks) and start >= ticks { shut } else { wanted } }
}

// How long to hold a vowel that ends `gap` ticks before a lip-closing sound. The jaw gets to open
// as far as it would have without that sound, and then to shut.
pub fn vowel_ticks(usual: Size, start: Position, wanted: Position, gap: Size) -> Size {
  // There's time to open and to shut, and a vowel that's slowed has none left over.
  claim result >= usual and result + gap >= round_trip(usual, start, wanted)
  claim result == usual or result + gap == round_trip(usual, start, wanted)

  widest = max(start, min(wanted, start + usual))
  opening = widest - start
  max(usual, opening + widest - gap)
}

// The ticks that it takes to open for a vowel of the usual length, and to shut again.
pub spec fn round_trip(usual: Int, start: Int, wanted: Int) -> Int {
  if start >= wanted { start } else { start + 2 * min(wanted - start, usual) }
}
