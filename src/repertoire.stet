// The sentences of one performance. Each is put together once, however often it's asked for.
import ./entries { Entry }
import ./phrases { Phrase }
import ./sentences { Sentence }
import ./utterances { Origin, Utterance }

// `phrases` is for the toy, and `origins` is for the jaw file.
pub type Repertoire {
  pub readonly stored: [Entry],
  pub readonly phrases: List<Phrase> = [],
  pub readonly origins: List<List<Origin>> = [],
  positions: Map<Sentence, Size> = Map(),
}
  claim @origins.size == @phrases.size
  claim every sentence, at in @positions { @holds(at, sentence) }

spec fn Repertoire.holds(self, at: Size, sentence: Sentence) -> Bool {
  at < @phrases.size
    and at < @origins.size
    and Utterance(@stored, sentence) returns built
    and built.phrase == @phrases[at]
    and built.origins == @origins[at]
}

pub fn Repertoire.new(stored: [Entry]) -> Repertoire { Repertoire { stored } }

// Returns the sentence's position in `phrases` and `origins`.
pub fn Repertoire.add(edit self, sentence: Sentence) -> Size {
  // Asking again gives just what asking the first time did, and no position changes its meaning.
  claim if succeeds { @holds(result, sentence) }
  claim @phrases.size >= old @phrases.size
    and @phrases[..old @phrases.size] == old @phrases
    and @origins[..old @origins.size] == old @origins

  if @positions.get(sentence) is some(position) { return position }

  Utterance { phrase, origins } = Utterance(@stored, sentence)
  position = @phrases.size
  @phrases.push(phrase)
  @origins.push(origins)
  @positions[sentence] = position
  position
}
