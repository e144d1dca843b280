// Finds the words of a line that she can teach, and tells which are copies of one word.
import unicode
import ./divide { runs, unquoted }
import ./letters { letters_of }
import ./links { is_typed_as_link }

// A word as it's typed at the offset `from`, with no quotes, hyphens or dots round it.
pub data TypedWord { from: Size, text: Text }

pub fn TypedWord.to(self) -> Size { @from + @text.size }

// Spaces, punctuation and links part them, so dil-e-nadan holds dil and nadan.
pub fn typed_words(line: Str, with_links: Bool = false) -> List<TypedWord> {
  claim every word in result { appears_at(line, word.text, word.from) }

  var words = List<TypedWord>()
  for run in runs(letters_of(line), line, apart_at: :gap) {
    pieces = runs(unquoted(run, line), line, apart_at: :divider)
    var start = 0
    for at in 0..=pieces.size {
      if at < pieces.size and not is_typed_as_link(pieces, at) { continue }
      if start < at {
        (from, last) = (pieces[start][0].from, pieces[at - 1])
        words.push(TypedWord { from, text: line[from..last[last.size - 1].to] })
      }

      if with_links and pieces.get(at) is some([link]) {
        words.push(TypedWord { from: link.from, text: line[link.from..link.to] })
      }

      start = at + 1
    }
  }

  words
}

// The first copy of each word.
pub fn distinct_words(line: Str) -> List<TypedWord> {
  var firsts = Map<Text, TypedWord>()
  for word in typed_words(line) { _ = firsts.get_or_insert(headword(word.text), word) }
  firsts.values()
}

// The one spelling of all the copies of a word, which differ only in the case of their first
// letter. That's small, unless it's a word of capitals. The N of aN doesn't make it one.
pub fn headword(word: Str) -> Text {
  (ains, letters) = unicode.split_prefix_where(word, c => not has_case(c))
  first = letters.first_chars(1)
  rest = letters[first.size..]
  is_in_capitals = not rest.char_list().any(c => unicode.is_lower(c))
    and rest.char_list().any(c => unicode.is_upper(c) and c != 'N')
  "{ains}{if is_in_capitals { unicode.upper(first) } else { unicode.lower(first) }}{rest}"
}

fn has_case(c: Char) -> Bool { unicode.is_upper(c) or unicode.is_lower(c) }
