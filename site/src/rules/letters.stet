// Reads Roman Urdu as a row of sounds. There's no one way to spell it, so doubled vowels, macrons
// and capitals are all read. The text is only pointed into, and never rewritten.
import unicode

// A divider parts two syllables, and a gap parts two words. A nasal only colors its vowel, and adds
// no length.
pub type Kind = consonant | short_vowel | long_vowel | nasal | divider | gap | foreign

// `sound` is the letter in one standard spelling. `from` and `to` are offsets in the text.
pub data Letter { kind: Kind, sound: Text, from: Size, to: Size }

pub fn Letter.is_vowel(self) -> Bool { @kind is :short_vowel | :long_vowel }

const apostrophes: List<Text> = ["'", "’", "‘", "ʿ", "ʾ", "`"]
const dividers: List<Text> = ["-", ".", "·", "‐", "‑"]
const nasals: List<Text> = ["ñ", "ṅ", "ṁ", "ṃ", "ṉ"]

pub fn letters_of(text: Str) -> List<Letter> {
  var letters = List<Letter>()
  for letter in uncombined(text, 0) {
    if letters.last() is some(last) and combine(last, letter, text) is some(both) {
      letters[letters.size - 1] = both
    } else if is_capital_nasal(letters.last(), letter, text) {
      letters.push(Letter { ..letter, kind: :nasal, sound: "N" })
    } else {
      letters.push(letter)
    }
  }

  letters
}

// A letter for each character of a text that begins at the offset `start`.
fn uncombined(text: Str, start: Size) -> List<Letter> {
  var letters = List<Letter>(), from = start
  for written in unicode.graphemes(text) {
    (kind, sound) = classify(written)
    letters.push(Letter { kind, sound, from, to: from + written.size })
    from += written.size
  }

  letters
}

fn classify(written: Str) -> (Kind, Text) {
  lower = unicode.nfc(unicode.lower(written))
  if apostrophes.has(lower) { return (:consonant, "'") }
  if dividers.has(lower) { return (:divider, lower) }
  if nasals.has(lower) { return (:nasal, "N") }

  parts = unicode.nfd(lower).char_list()
  has_macron = parts.has('\u{304}') or parts.has('\u{302}')
  base = parts[0]
  match base {
    'a' | 'i' | 'u' if has_macron => (:long_vowel, "{base}{base}")
    'a' | 'i' | 'u' => (:short_vowel, "{base}")
    'e' | 'o' => (:long_vowel, "{base}")
    'w' => (:consonant, "v")
    'r' if written != "r" => (:consonant, "R")
    'a'..='z' => (:consonant, "{base}")
    else => (if unicode.is_letter(base) or unicode.is_digit(base) { :foreign } else { :gap }, "")
  }
}

// The one letter that two neighbors make, if they make one.
fn combine(first: Letter, second: Letter, text: Str) -> Letter? {
  rest = text[second.to..]
  (kind, sound): (Kind, Text) = match (first.sound[..], second.sound[..]) {
    ("a", "a") => (:long_vowel, "aa")
    ("i", "i") | ("e", "e") => (:long_vowel, "ii")
    ("u", "u") | ("o", "o") => (:long_vowel, "uu")
    // In gaii, the two i's belong together, and the a stands alone.
    ("a", "i") if not starts_with_any(rest, "i") => (:long_vowel, "ai")
    ("e", "i") if not starts_with_any(rest, "i") => (:long_vowel, "e")
    ("a" | "o", "u") if not starts_with_any(rest, "u") => (:long_vowel, "au")
    ("b" | "c" | "ch" | "d" | "g" | "j" | "k" | "p" | "R" | "s" | "t", "h") =>
      (:consonant, "{first.sound}h")
    // A plain rh usually stands for the Rh of paRh, but sharh and tarh end in two sounds.
    ("r", "h") if ends_with_any(text[..first.from], ["sha", "ta"]) => return none
    // Before a vowel these are nearly always two sounds, as in izhaar and sarhad.
    ("z" | "r", "h") if not starts_with_vowel(rest) => (:consonant, "{first.sound}h")
    ("kh", "v") => (:consonant, "kh")
    (".", "n") if not starts_with_vowel(rest) => (:nasal, "N")
    else => return none
  }

  Letter { kind, sound, from: first.from, to: second.to }
}

// The letters that were combined into this one, as the b and h of bh were.
pub fn parted(letter: Letter, text: Str) -> List<Letter> {
  uncombined(text[letter.from..letter.to], letter.from)
}

// A capital N is a nasal after a small vowel, as in nahiiN, but not in Naqsh or DIN.
fn is_capital_nasal(before: Letter?, letter: Letter, text: Str) -> Bool {
  vowel = before else return false
  written = text[vowel.from..vowel.to]
  text[letter.from..letter.to] == "N" and vowel.is_vowel() and written != unicode.upper(written)
}

fn starts_with_vowel(text: Str) -> Bool { starts_with_any(text, "aeiouāīūēō") }

fn starts_with_any(text: Str, choices: Str) -> Bool {
  not text.is_empty() and choices.contains(unicode.lower(text.first_chars(1)))
}

fn ends_with_any(text: Str, choices: [Str]) -> Bool {
  choices.any(choice => text.last_bytes(choice.size).lower_ascii() == choice)
}
