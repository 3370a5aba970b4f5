// The sentences of one performance. Each is put together once, however often it's asked for.
import ./entries { Entry }
import ./phrases { Phrase }
import ./sentences { Sentence }
import ./utterances { Origin, Utterance }

// `phrases` is for the toy, and `origins` is for the jaw file.
pub type Repertoire {
  pub readonly stored: [Entry],
  pub readonly phrases: List<Phrase> = [],
  pub readonly origins: List<List<Origin>> = [],
  positions: Map<Sentence, Size> = Map(),
}

pub fn Repertoire.new(stored: [Entry]) -> Repertoire { Repertoire { stored } }

// Returns the sentence's position in `phrases` and `origins`.
pub fn Repertoire.add(edit self, sentence: Sentence) -> Size {
  if @positions.get(sentence) is some(position) { return position }

  Utterance { phrase, origins } = Utterance(@stored, sentence)
  position = @phrases.size
  @phrases.push(phrase)
  @origins.push(origins)
  @positions[sentence] = position
  position
}
