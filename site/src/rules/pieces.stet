// Cuts a line up so that marks can be set over its syllables, without disturbing a character.
import ./line { Line }

// A syllable, or the spaces, hyphens and punctuation between two of them.
pub data Piece { text: Text, syllable: Size? = none }

pub fn pieces_of(line: Line) -> List<Piece> {
  claim result.flat_map(piece => piece.text.bytes) == line.text.bytes

  var pieces = List<Piece>(), done = 0
  for at, syllable in line.syllables {
    end = syllable.from + syllable.text.size
    pieces.push(Piece { text: line.text[done..syllable.from] })
    pieces.push(Piece { text: line.text[syllable.from..end], syllable: at })
    done = end
  }

  pieces.push(Piece { text: line.text[done..] })
  pieces
}
