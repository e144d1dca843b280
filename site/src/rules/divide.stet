// Divides a line into words and syllables. The poet's own hyphens always divide. Where she leaves
// them out, each vowel takes the one consonant before it.
import ./letters { Letter, letters_of, parted }

// A syllable's letters, of which there's always at least one.
pub type Part = List<Letter>

pub data Word { parts: List<Part> }

pub fn spelling(part: [Letter]) -> Text { part.map(letter => letter.sound).join("") }

pub fn Word.spelling(self) -> Text { @parts.map(part => spelling(part)).join("") }

// People seldom mark the nasal in these, and it's never a full n.
const nasal_words: List<Text> = [
  "men", "main", "hain", "hun", "huun", "hon", "thin", "thiin", "yun", "yuun", "kyun", "kyuun",
  "kyon", "nahin", "nahiin", "kahin", "kahiin", "kahan", "kahaan", "yahan", "yahaan", "vahan",
  "vahaan",
]

// In tumhaaraa and unheN, the h only breathes on the letter before it.
const breathed_stems: List<Text> = ["tumh", "unh", "inh", "jinh"]

// These end in two sounds, though mujh and dukh end in one. They're looked for in a syllable, to
// find the subh of subhdam and pass over su-bhaav.
const sounded_h_words: List<Text> = ["fath", "subh", "vajh"]

pub fn words_of(text: Str) -> List<Word> {
  runs(letters_of(text), apart_at: :gap).filter_map(letters => {
    chunks = runs(unquoted(letters), apart_at: :divider)
    if chunks.is_empty() { return none }
    var word = Word { parts: chunks.flat_map(chunk => divide(chunk)) }
    hear_final_nasal(edit word)
    for edit part in word.parts { hear_final_h(edit part, text) }
    word
  })
}

fn runs(letters: [Letter], apart_at: letters.Kind) -> List<List<Letter>> {
  var found: List<List<Letter>> = [[]]
  for letter in letters {
    if letter.kind == apart_at { found.push([]) } else { found[found.size - 1].push(letter) }
  }

  found.filter(run => not run.is_empty())
}

// An apostrophe is the letter ain, unless a pair of them quotes a pen name.
fn unquoted(word: [Letter]) -> [Letter] {
  if word[0].sound != "'" or word[word.size - 1].sound != "'" { return word }
  word[1..max(1, word.size - 1)]
}

fn divide(chunk: [Letter]) -> List<Part> {
  var parts = List<Part>(), start = 0, has_vowel = false
  for at, letter in chunk {
    if not letter.is_vowel() or is_silent(chunk, at) { continue }
    if has_vowel {
      cut = at - onset_size(chunk[..at])
      parts.push(chunk[start..cut])
      start = cut
    }

    has_vowel = true
  }

  parts.push(chunk[start..])
  parts
}

// Duniyaa and dariyaa are usually spelled with an i that isn't spoken.
fn is_silent(chunk: [Letter], at: Size) -> Bool {
  at == 3 and spelling(chunk).first_chars(6) is "duniya" | "dariya"
}

// How many of these letters go with the vowel that follows them.
fn onset_size(before: [Letter]) -> Int {
  if before[before.size - 1].kind != :consonant { return 0 }
  if before.size <= 4 and breathed_stems.has(spelling(before)) { 2 } else { 1 }
}

// A plain n is a nasal in the commonest words, and in the plural endings -on and -en.
fn hear_final_nasal(edit word: Word) {
  spelled = word.spelling()
  is_plural = word.parts.size > 1 and (spelled.ends_with("on") or spelled.ends_with("en"))
  if not is_plural and not nasal_words.has(spelled) { return }

  edit part = word.parts[word.parts.size - 1]
  if part.size > 1 {
    part[part.size - 1] = Letter { ..part[part.size - 1], kind: :nasal, sound: "N" }
  }
}

pub fn Word.has_sounded_h(self) -> Bool { @parts.any(part => has_sounded_h(part)) }

fn has_sounded_h(part: [Letter]) -> Bool {
  spelled = spelling(part)
  sounded_h_words.any(word => spelled.ends_with(word))
}

fn hear_final_h(edit part: Part, text: Str) {
  if has_sounded_h(part) and part.pop() is some(last) { part += parted(last, text) }
}
