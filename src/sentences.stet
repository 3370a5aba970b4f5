// A sentence as it's asked for on the command line, such as `score:forty+two`, before a ROM is
// looked at.
import ./entries { Name }
import ./numbers { Number, Word }

// A phrase's number is kept as it was written, since one of any length can be asked for. A `word`
// comes from `n=`, and stands for the phrase with its name, so long as that has no blank.
pub type Piece = numbered(Text) | named(Name) | word(Word)

// Pieces that are said one after the other, with no pause added.
pub type Part = List<Piece> where it.size > 0

// Each of the `fillers` goes in the next blank of what's `said`.
pub data Sentence { said: Part, fillers: List<Part> }

pub Sentence is Shown {
  fn text(self) -> Text {
    ([@said] + @fillers).map(pieces => write_part(pieces)).join(":")
  }
}

pub Sentence is FromText {
  misfit = "must be phrases' numbers, their names or n=0 to n=999999, joined by + or :"

  fn read(text: Str) -> Sentence? {
    var parts = List<Part>()
    for written in text.split(':') { parts.push(try read_part(written)) }
    Sentence { said: parts[0], fillers: parts[1..] }
  }
}

fn read_part(text: Str) -> Part? {
  var pieces = List<Piece>()
  for piece in text.split('+') {
    if piece.strip_prefix("n=") is some(digits) {
      pieces.append(number_pieces(try Number.of(try digits.parse_digits(10))))
    } else {
      pieces.push(try read_piece(piece))
    }
  }

  Part.of(pieces)
}

// `n=` stands for the phrases that are named after a number's words.
fn number_pieces(number: Number) -> List<Piece> {
  numbers.words_for(number).map(word => Piece.word(word))
}

fn read_piece(text: Str) -> Piece? {
  if not text.is_empty() and text.bytes.all(byte => byte.is_digit()) { return :numbered(text) }
  :named(try Name.of(text))
}

fn write_part(pieces: [Piece]) -> Text { pieces.map(write_piece).join("+") }

fn write_piece(piece: Piece) -> Text {
  match piece {
    :numbered(digits) => digits
    :named(name) => name
    :word(word) => word.name
  }
}
