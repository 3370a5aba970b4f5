// A sentence as it's asked for on the command line, such as `hello+4`, before a ROM is looked at.
import ./entries { Name }

// A phrase's number is kept as it was written, since one of any length can be asked for.
pub type Piece = numbered(Text) | named(Name)

// Pieces that are said one after the other, with no pause added.
pub type Part = List<Piece> where it.size > 0

pub data Sentence { said: Part }

pub Sentence is Shown {
  fn text(self) -> Text { write_part(@said) }
}

pub Sentence is FromText {
  misfit = "must be phrases' numbers or names, joined by +"

  fn read(text: Str) -> Sentence? { Sentence { said: try read_part(text) } }
}

fn read_part(text: Str) -> Part? {
  var pieces = List<Piece>()
  for piece in text.split('+') { pieces.push(try read_piece(piece)) }
  Part.of(pieces)
}

fn read_piece(text: Str) -> Piece? {
  if not text.is_empty() and text.bytes.all(byte => byte.is_digit()) { return :numbered(text) }
  :named(try Name.of(text))
}

fn write_part(pieces: [Piece]) -> Text { pieces.map(write_piece).join("+") }

fn write_piece(piece: Piece) -> Text {
  match piece {
    :numbered(digits) => digits
    :named(name) => name
  }
}
