// Reads Roman Urdu as a row of sounds. There's no one way to spell it, so doubled vowels, macrons
// and capitals are all read. The text is only pointed into, and never rewritten.
import unicode
import ./final_h { parts_rh_after }

// A divider parts two syllables, and a gap parts two words. A nasal only colors its vowel, and adds
// no length.
pub type Kind = consonant | short_vowel | long_vowel | nasal | divider | gap | foreign

// `sound` is the letter in one standard spelling. `from` and `to` are offsets in the text. A letter
// that `joins` takes in the hyphen after it, which doesn't divide, as the r of dar-d does.
pub data Letter { kind: Kind, sound: Text, from: Size, to: Size, joins: Bool = false }

pub fn Letter.is_vowel(self) -> Bool { @kind is :short_vowel | :long_vowel }

pub fn spelling(letters: [Letter]) -> Text { letters.map(letter => letter.sound).join("") }

const apostrophes: List<Text> = ["'", "’", "‘", "ʿ", "ʾ", "`"]
const dividers: List<Text> = ["-", ".", "·", "‐", "‑"]
const nasals: List<Text> = ["ñ", "ṅ", "ṁ", "ṃ", "ṉ"]

// A letter or a digit of any script starts at this offset. The two apostrophes that Unicode calls
// letters don't count, since a pair of them may only be quoting a name.
pub fn is_letter_at(text: Str, at: Int) -> Bool {
  claim never panics
  claim terminates
  claim if text.get(at) is some('a'..='z' | 'A'..='Z') { result }

  var rest = text.slice(at, text.size) else return false
  first = rest.next_char() else return false
  first is not 'ʿ' | 'ʾ' and (unicode.is_letter(first) or unicode.is_digit(first))
}

// The offset of each letter that's typed from `from` up to `to`.
pub spec fn typed_in(text: Str, from: Size, to: Size) -> [Int] {
  range_list(from, to).filter(at => is_letter_at(text, at))
}

pub spec fn typed_under(letters: [Letter], text: Str) -> [Int] {
  letters.flat_map(letter => typed_in(text, letter.from, letter.to))
}

// Only these are ever left out of a syllable.
pub fn Letter.is_punctuation(self) -> Bool { @kind is :gap | :divider or @sound == "'" }

// Each begins where the last one ended, and none that's taken for punctuation hides a letter.
pub spec fn is_row(letters: [Letter], text: Str) -> Bool {
  every at, letter in letters {
    letter.from <= letter.to
      and (at == 0 or letters[at - 1].to == letter.from)
      and if letter.is_punctuation() { typed_in(text, letter.from, letter.to).is_empty() }
  }
}

pub spec fn spans(letters: [Letter], from: Size, to: Size) -> Bool {
  if letters.is_empty() {
    from == to
  } else {
    letters[0].from == from and letters[letters.size - 1].to == to
  }
}

pub proof fn a_row_has_no_holes(letters: [Letter], text: Str, from: Size, to: Size) {
  require is_row(letters, text), spans(letters, from, to)
  decreases letters.size
  claim from <= to and typed_under(letters, text) == typed_in(text, from, to)

  if letters.last() is some(last) {
    a_row_has_no_holes(letters[..letters.size - 1], text, from, last.from)
    range_list_join(from, last.from, to)
  }
}

pub fn letters_of(text: Str) -> List<Letter> {
  claim is_row(result, text) and spans(result, 0, text.size)

  var letters = List<Letter>()
  singles = uncombined(text, 0, text.size)
  for done, letter in singles {
    invariant is_row(letters, text)
      and spans(letters, 0, if done == 0 { 0 } else { singles[done - 1].to })

    if letters.last() is some(last)
        and combine(letters.get(letters.size - 2), last, letter, text) is some(both) {
      letters[letters.size - 1] = both
    } else if is_capital_nasal(letters, letter, text) {
      letters.push(Letter { ..letter, kind: :nasal, sound: "N" })
    } else {
      letters.push(letter)
    }
  }

  letters
}

// A letter for each character of the text, from the offset `start` up to `end`.
fn uncombined(text: Str, start: Size, end: Size) -> List<Letter> {
  claim is_row(result, text) and spans(result, start, end)

  var letters = List<Letter>(), from = start, characters = unicode.graphemes(text[start..end])
  while from < end {
    invariant is_row(letters, text)
      and spans(letters, start, from)
      and from + characters.rest.size == end

    written = characters.next() else panic("the characters ran out before the text did")
    letters.push(letter_for(written, text, from))
    from += written.size
  }

  letters
}

// A few signs join the letter after them into one character, which mustn't then pass for a space.
fn letter_for(written: Str, text: Str, from: Size) -> Letter {
  claim result.from == from and result.to == from + written.size
  claim if result.is_punctuation() { typed_in(text, result.from, result.to).is_empty() }

  (kind, sound) = classify(written)
  letter = Letter { kind, sound, from, to: from + written.size }
  if letter.is_punctuation() and any at in from..letter.to { is_letter_at(text, at) } {
    return Letter { ..letter, kind: :foreign, sound: "" }
  }

  letter
}

fn classify(written: Str) -> (Kind, Text) {
  lower = unicode.nfc(unicode.lower(written))
  if apostrophes.has(lower) { return (:consonant, "'") }
  if dividers.has(lower) { return (:divider, lower) }
  if nasals.has(lower) { return (:nasal, "N") }

  parts = unicode.nfd(lower).char_list()
  has_macron = parts.has('\u{304}') or parts.has('\u{302}')
  base = parts[0]
  match base {
    'a' | 'i' | 'u' if has_macron => (:long_vowel, "{base}{base}")
    'a' | 'i' | 'u' => (:short_vowel, "{base}")
    'e' | 'o' => (:long_vowel, "{base}")
    'w' => (:consonant, "v")
    'r' if written != "r" => (:consonant, "R")
    'a'..='z' => (:consonant, "{base}")
    else => (if unicode.is_letter(base) or unicode.is_digit(base) { :foreign } else { :gap }, "")
  }
}

// The one letter that two neighbors make, if they make one. `before` is the letter ahead of them.
fn combine(before: read Letter?, first: Letter, second: Letter, text: Str) -> Letter? {
  claim if result is some(both) {
    both.from == first.from and both.to == second.to and not both.is_punctuation()
  }

  rest = text[second.to..]
  (kind, sound): (Kind, Text) = match (first.sound[..], second.sound[..]) {
    ("a", "a") => (:long_vowel, "aa")
    ("i", "i") | ("e", "e") => (:long_vowel, "ii")
    ("u", "u") | ("o", "o") => (:long_vowel, "uu")
    // In gaii, the two i's belong together, and the a stands alone.
    ("a", "i") if not starts_with_any(rest, "i") => (:long_vowel, "ai")
    ("e", "i") if not starts_with_any(rest, "i") => (:long_vowel, "e")
    ("a" | "o", "u") if not starts_with_any(rest, "u") => (:long_vowel, "au")
    ("b" | "c" | "ch" | "d" | "g" | "j" | "k" | "p" | "R" | "s" | "t", "h") =>
      (:consonant, "{first.sound}h")
    ("r", "h") if parts_rh_after(text[..first.from]) => return none
    // Before a vowel these are nearly always two sounds, as in izhaar and sarhad.
    ("z" | "r", "h") if not starts_with_vowel(rest) => (:consonant, "{first.sound}h")
    // The khv of khvaab is one sound, but a plain one after a short vowel is two, as in likhvaa.
    ("kh", "v") if before?.kind == :short_vowel and text[first.from..second.to].is_ascii() =>
      return none
    ("kh", "v") => (:consonant, "kh")
    // A nasal follows its vowel, or the h of meh.n-dii, so the dot of hus.n only sets off an n.
    (".", "n")
      if before?.kind == :consonant and before?.sound != "h" and not is_letter_at(rest, 0) =>
        (:consonant, "n")
    (".", "n") if not starts_with_vowel(rest) => (:nasal, "N")
    else => return none
  }

  Letter { kind, sound, from: first.from, to: second.to }
}

// The letters that were combined into this one, as the b and h of bh were.
pub fn parted(letter: Letter, text: Str) -> List<Letter> {
  claim is_row(result, text) and spans(result, letter.from, letter.to)

  uncombined(text, letter.from, letter.to)
}

// How a letter is heard straight after these, once a hyphen among them is passed over.
pub fn heard_after(before: [Letter], letter: Letter, text: Str) -> List<Letter> {
  proved require is_row([letter], text)
  claim is_row(result, text) and spans(result, letter.from, letter.to)

  if is_capital_nasal(before, letter, text) {
    return [Letter { ..letter, kind: :nasal, sound: "N" }]
  }

  if letter.sound == "rh" and parts_rh_after(spelling(before.last_items(3))) {
    return parted(letter, text)
  }

  [letter]
}

// A capital N is a nasal after a small vowel, as in nahiiN, and after the capital that begins
// ANdhe. It isn't one in Naqsh, or in a word of capitals such as DIN or INSAAN.
fn is_capital_nasal(before: [Letter], letter: Letter, text: Str) -> Bool {
  vowel = before.last() else return false
  if text[letter.from..letter.to] != "N" or not vowel.is_vowel() { return false }
  if has_small_letter(text[vowel.from..vowel.to]) { return true }

  starts_word = before.size == 1 or before[before.size - 2].is_punctuation()
  (rest_of_word, _) = text[letter.to..].cut(' ')
  starts_word and has_small_letter(rest_of_word)
}

pub fn without_final_dividers(text: Str) -> Str {
  var left = text
  while dividers.first_where(it => left.ends_with(it)) is some(divider) {
    left = left.trim_suffix(divider)
  }

  left
}

pub fn has_small_letter(text: Str) -> Bool { text != unicode.upper(text) }

fn starts_with_vowel(text: Str) -> Bool { starts_with_any(text, "aeiouāīūēō") }

fn starts_with_any(text: Str, choices: Str) -> Bool {
  not text.is_empty() and choices.contains(unicode.lower(text.first_chars(1)))
}
