// Puts what was found into the words of someone who's about to say the line aloud.
import ./line { Line }
import ./sound { Length }
import ./syllable { Syllable }

// What it is to give a doubtful syllable this length.
pub fn manner(syllable: Syllable, length: Length) -> Text {
  is_fullest = syllable.sound.lengths.first() == length
  if syllable.doubt == :grafting {
    return if is_fullest { "Kept apart" } else { "Run on" }
  }

  match length {
    :overlong => "In full"
    :long => if is_fullest { "Held" } else { "In one beat" }
    :short => "Clipped"
  }
}

// Quotes a syllable, along with its word if there's more to that.
pub fn named(line: Line, at: Size) -> Text {
  syllables = line.syllables
  first = syllables[..at].find_last_where(it => it.ends_word).map(before => before + 1) else 0
  last = at + (syllables[at..].find_where(it => it.ends_word) else 0)
  if first == last { return "“{syllables[at].text}”" }
  end = syllables[last].from + syllables[last].text.size
  "“{syllables[at].text}” in “{line.text[syllables[first].from..end]}”"
}
