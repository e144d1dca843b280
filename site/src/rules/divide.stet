// Divides a line into words and syllables. The poet's own hyphens divide, unless they set off a
// piece with no vowel. Where she leaves them out, each vowel takes the one consonant before it.
import ./final_h { with_final_h }
import ./letters {
  Letter, a_row_has_no_holes, heard_after, is_row, letters_of, spans, spelling, typed_in,
  typed_under,
}
import ./links { is_link_beside_quotes }

// A syllable's letters, of which there's always at least one.
pub type Part = List<Letter>

pub data Word { parts: List<Part> }

pub fn Word.spelling(self) -> Text { @parts.map(part => spelling(part)).join("") }

// People seldom mark the nasal in these, and it's never a full n.
const nasal_words: List<Text> = [
  "men", "main", "hain", "hun", "huun", "hon", "thin", "thiin", "yun", "yuun", "kyun", "kyuun",
  "kyon", "nahin", "nahiin", "kahin", "kahiin", "kahan", "kahaan", "yahan", "yahaan", "vahan",
  "vahaan",
]

// In tumhaaraa and unheN, the h only breathes on the letter before it.
const breathed_stems: List<Text> = ["tumh", "unh", "inh", "jinh"]

// Each part is an unbroken row, and together they hold just these letters of the text, in order.
pub spec fn hold(parts: [Part], typed: [Int], text: Str) -> Bool {
  (every part in parts { is_row(part, text) })
    and parts.flat_map(part => typed_under(part, text)) == typed
}

pub fn words_of(text: Str) -> List<Word> {
  claim hold(result.flat_map(word => word.parts), typed_in(text, 0, text.size), text)

  letters = letters_of(text)
  proof a_row_has_no_holes(letters, text, 0, text.size)
  var words = List<Word>()
  written = runs(letters, text, apart_at: :gap)
  for done, run in written {
    invariant hold(
      words.flat_map(word => word.parts),
      written[..done].flat_map(part => typed_under(part, text)),
      text,
    )

    word = word_of(run, text)
    if not word.parts.is_empty() { words.push(word) }
  }

  words
}

fn word_of(letters: [Letter], text: Str) -> Word {
  proved require is_row(letters, text)
  claim hold(result.parts, typed_under(letters, text), text)

  var word = Word { parts: [] }
  chunks = runs(joined(unquoted(letters, text), text), text, apart_at: :divider)
  for done, chunk in chunks {
    invariant hold(word.parts, chunks[..done].flat_map(part => typed_under(part, text)), text)

    word.parts += divide(chunk, text)
  }

  hear_final_nasal(edit word, text)
  Word { parts: word.parts.map(part => with_final_h(part, text)) }
}

pub fn runs(letters: [Letter], text: Str, apart_at: letters.Kind) -> List<List<Letter>> {
  proved require is_row(letters, text) and apart_at is :gap | :divider
  claim hold(result, typed_under(letters, text), text)

  var found = List<List<Letter>>(), start = 0
  for at, letter in letters {
    invariant 0 <= start <= at and hold(found, typed_under(letters[..start], text), text)

    if letter.kind != apart_at { continue }
    if start < at { found.push(letters[start..at]) }
    start = at + 1
  }

  if start < letters.size { found.push(letters[start..]) }
  found
}

// An apostrophe is the letter ain, unless it's one of a pair of quotes, which only divide.
pub fn unquoted(word: [Letter], text: Str) -> List<Letter> {
  proved require is_row(word, text)
  claim is_row(result, text) and typed_under(result, text) == typed_under(word, text)

  quotes = quotes_in(word)
  word.map(letter => if quotes.has(letter) { Letter { ..letter, kind: :divider } } else { letter })
}

// A pair may quote a pen name that's linked to another word, as in 'Ghaalib'-e-khasta, or else the
// whole word.
fn quotes_in(word: [Letter]) -> List<Letter> {
  claim every letter in result { letter.sound == "'" }

  var found = List<Letter>(), start = 0
  for at in 1..word.size {
    if not is_link_beside_quotes(word, at) { continue }
    found += quotes_round(word[start..at])
    start = at + 1
  }

  found += quotes_round(word[start..])
  if found.is_empty() { quotes_round(word) } else { found }
}

fn quotes_round(letters: [Letter]) -> List<Letter> {
  written = letters.filter(letter => letter.kind != :divider)
  if written.first()?.sound != "'" or written.last()?.sound != "'" { return [] }
  [written[0], written[written.size - 1]]
}

// A piece with no vowel joins the one before it, or at the word's start, the one after. Their
// letters aren't combined again, so sat.h still ends in two sounds.
fn joined(word: [Letter], text: Str) -> List<Letter> {
  proved require is_row(word, text)
  claim is_row(result, text) and typed_under(result, text) == typed_under(word, text)

  // She's shown just the piece that can't be read, since it may have a vowel of its own.
  if word.any(letter => letter.kind == :foreign) { return word }

  first_vowel = word.find_where(letter => letter.is_vowel()) else return word
  var letters = List<Letter>(), is_joining = false
  for at, letter in word {
    invariant is_row(letters, text)
      and spans(letters, word[0].from, if at == 0 { word[0].from } else { word[at - 1].to })

    if letter.kind == :divider and (at == 0 or word[at - 1].kind != :divider) {
      is_joining = at > 0 and (at < first_vowel or starts_without_vowel(word[at..]))
    }

    if not is_joining {
      letters.push(letter)
    } else if letter.kind == :divider and letters.last() is some(last) {
      proof range_list_join(last.from, last.to, letter.to)
      letters[letters.size - 1] = Letter { ..last, to: letter.to, joins: true }
    } else {
      letters += heard_after(letters, letter, text)
    }
  }

  proof a_row_has_no_holes(word, text, word[0].from, word[word.size - 1].to)
  proof a_row_has_no_holes(letters, text, word[0].from, word[word.size - 1].to)
  letters
}

// Whether there's a piece among these letters, and the first has no vowel.
fn starts_without_vowel(letters: [Letter]) -> Bool {
  start = letters.find_where(letter => letter.kind != :divider) else return false
  stop = letters[start..].first_where(letter => letter.is_vowel() or letter.kind == :divider)
  stop is none or stop?.kind == :divider
}

fn divide(chunk: [Letter], text: Str) -> List<Part> {
  proved require is_row(chunk, text)
  claim hold(result, typed_under(chunk, text), text)

  var parts = List<Part>(), start = 0, has_vowel = false
  for at, letter in chunk {
    invariant 0 <= start <= at and hold(parts, typed_under(chunk[..start], text), text)

    if not letter.is_vowel() or is_silent(chunk, at) { continue }
    if has_vowel {
      cut = at - onset_size(chunk[..at])
      parts.push(chunk[start..cut])
      start = cut
    }

    has_vowel = true
  }

  parts.push(chunk[start..])
  parts
}

// Duniyaa and dariyaa are usually spelled with an i that isn't spoken. A consonant that's joined on
// in front doesn't give it a syllable.
fn is_silent(chunk: [Letter], at: Size) -> Bool {
  (at == 3 or at > 3 and chunk[at - 4].joins)
    and spelling(chunk[at - 3..]).first_chars(6) is "duniya" | "dariya"
}

// Only a silent i shares its syllable with another vowel.
pub fn has_silent_i(part: Part) -> Bool { part.count(letter => letter.is_vowel()) > 1 }

// How many of these letters go with the vowel that follows them. Where khv is two sounds, it
// divides between them.
fn onset_size(before: [Letter]) -> Int {
  if before[before.size - 1].kind != :consonant { return 0 }
  if before.find_last_where(letter => letter.is_vowel()) is some(vowel)
      and spelling(before[vowel + 1..].first_items(2)) == "khv" {
    return before.size - vowel - 2
  }

  if before.size <= 4 and breathed_stems.has(spelling(before)) { 2 } else { 1 }
}

// A plain n is a nasal in the commonest words, and in the plural endings -on and -en.
fn hear_final_nasal(edit word: Word, text: Str) {
  proved require every part in word.parts { is_row(part, text) }
  claim hold(word.parts, (old word.parts).flat_map(part => typed_under(part, text)), text)

  spelled = word.spelling()
  is_plural = word.parts.size > 1 and (spelled.ends_with("on") or spelled.ends_with("en"))
  if not is_plural and not nasal_words.has(spelled) { return }

  edit part = word.parts[word.parts.size - 1]
  if part.size > 1 {
    part[part.size - 1] = Letter { ..part[part.size - 1], kind: :nasal, sound: "N" }
  }
}
