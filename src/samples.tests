// Builds phrases from generated values, for the tests of other modules.
import ./phrases { Ending, Frame, Phrase, Stress }
import ./sounds { Sound }

pub data Sample { stress: Stress, first: Sound, rest: Frames, ending: Ending }
pub type Frames = List<Frame> where it.size <= 12

// This can be any short phrase that a ROM can hold, even one that the notation can't express.
pub fn Sample.phrase(self) -> Phrase {
  Phrase { frames: [Frame { sound: @first, start: @stress }] + @rest, ending: @ending }
}
