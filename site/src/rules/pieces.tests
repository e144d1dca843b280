import ./helpers { ways_of }
import ./letters { is_letter_at }
import ./ways { way_for }
import ./words { typed_words }

expect pieces_of(Line(" Dil-e, nādāñ!")).map(piece => piece.text)
  == [" ", "Dil", "-", "e", ", ", "nā", "", "dāñ", "!"]

test "any text can be cut up" (text: Text) {
  expect pieces_of(Line(text)).map(piece => piece.text).join("") == text
}

test "a taught word is one piece, whatever its syllables" {
  line = Line("'Karobar' aashiqui-e hai", ways: ways_of("karobar=kaar-o-baar aashiqui=ishq"))
  expect pieces_of(line).map(piece => "{piece.text}{piece.syllables.size}")
    == ["'0", "Karobar3", "' 0", "aashiqui1", "-0", "e1", " 0", "hai1", "0"]
}

type Key = Int where 0 <= it < 12

fn typed(pressed: [Key]) -> Text {
  pressed.map(key => ["a", "ī", "e", "o", "d", "h", "N", "'", "-", "-", ".", " "][key]).join("")
}

test "every letter is in just one syllable or one taught word" (
  pressed: List<Key>,
  said: List<List<Key>>,
) {
  text = typed(pressed)
  var ways = ways_of("")
  for at, word in typed_words(text).first_items(said.size) {
    ways.push(way_for(word.text, typed(said[at]).replace(" ", ",")) catch _ { continue })
  }

  line = Line(text, ways: ways)
  pieces = pieces_of(line)
  expect pieces.map(piece => piece.text).join("") == text
  for piece in pieces {
    match piece.syllables[..] {
      [] => expect not any at in 0..piece.text.size { is_letter_at(piece.text, at) }
      [only] if not piece.is_taught => expect piece.text == line.syllables[only].text
      else => expect piece.is_taught
    }
  }
}
