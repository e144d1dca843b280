// Cuts a line up so that marks can be set over its syllables, without disturbing a character.
import ./line { Line }

// A syllable, a taught word with all of its syllables, or the spaces, hyphens and punctuation
// between two of those.
pub data Piece { text: Text, syllables: List<Size> = [], is_taught: Bool = false }

pub fn pieces_of(line: Line) -> List<Piece> {
  claim result.flat_map(piece => piece.text.bytes) == line.text.bytes
  claim result.flat_map(piece => piece.syllables) == range_list(0, line.syllables.size)

  var pieces = List<Piece>(), done = 0
  for at in 0..line.syllables.size {
    invariant 0 <= done <= line.text.size
      and pieces.flat_map(piece => piece.text.bytes) == line.text.bytes[..done]
    invariant pieces.flat_map(piece => piece.syllables) == range_list(0, at)

    origin = line.origin_of(at)
    if origin.from >= done {
      pieces.push(Piece { text: line.text[done..origin.from] })
      pieces.push(Piece { text: "", is_taught: not origin.ways.is_empty() })
      done = origin.from
    }

    edit last = pieces[pieces.size - 1]
    last.text.add(line.text[done..origin.to])
    last.syllables.push(at)
    done = origin.to
  }

  pieces.push(Piece { text: line.text[done..] })
  pieces
}
