// Her ways of saying words.
import unicode
import ./syllable { syllables_of }
import ./words { headword }

// `word` is a headword, and `said` is spelled as any line is.
pub data Way { key word: Text, said: Text }

pub type Refusal = empty | has_space | unreadable(Text)

pub fn Refusal.advice(self) -> Text {
  match self {
    :empty => "Type the word as you say it."
    :has_space => "A way can’t have a space inside. Put a hyphen between its syllables."
    :unreadable(piece) =>
      "I can’t read “{piece}”. Each syllable needs a vowel, and has to be in Roman letters."
  }
}

pub fn way_for(word: Str, typed: Str) -> Way fails Refusal {
  said = unicode.trim(typed)
  if said.is_empty() { fail Refusal.empty }
  if unicode.words(said).size > 1 { fail Refusal.has_space }

  syllables = syllables_of(said)
  if syllables.is_empty() { fail Refusal.unreadable(said) }
  if syllables.first_where(syllable => not syllable.is_readable()) is some(first) {
    fail Refusal.unreadable(first.text)
  }

  Way { word: headword(word), said }
}

pub fn way_of(ways: [Way], word: Str) -> Text? {
  wanted = headword(word)
  ways.first_where(way => way.word == wanted)?.said
}

// A word that she has taught before keeps its place, so that teaching the same again changes
// nothing.
pub fn with_taught(ways: [Way], taught: [Way]) -> List<Way> {
  ways.map(way => taught.first_where(it => it.word == way.word) else way)
    + taught.filter(way => not ways.any(it => it.word == way.word))
}

// By their letters first, without regard to accents, ains or hyphens.
pub fn alphabetical(ways: [Way]) -> List<Way> {
  ways.sorted_by(way => (bare_letters(way.word), way.word))
}

fn bare_letters(word: Str) -> List<Char> {
  unicode.nfd(unicode.lower(word)).char_list().filter(c => c is 'a'..='z')
}
