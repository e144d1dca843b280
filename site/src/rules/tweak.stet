// The small changes of spelling that the page may guess at.
import ./letters { has_small_letter, letters_of }
import ./line { Line }
import ./ways { Way }
import ./words { distinct_words, headword, typed_words }

// In every copy of the word, `put` takes the place of the letter from `from` up to `to`.
pub data Tweak { word: Text, from: Size, to: Size, put: Text }

// Leftmost first. Taught words, and words with an answer, are left alone.
pub fn tweaks_in(line: Line) -> List<Tweak> {
  answered = line.answers.map(answer => line.origin_of(answer.at))
  settled = line.script.taught.map(it => it.word) + typed_words(line.text)
    .filter(word => answered.any(it => it.from < word.to() and word.from < it.to))
  left_alone = Set.of(settled.map(word => headword(word.text)))

  distinct_words(line.text).flat_map(word => {
    if left_alone.has(headword(word.text)) { return [] }

    // A small first letter would turn AN into aN, which has a nasal.
    tweaks_of(if has_small_letter(word.text) { headword(word.text) } else { word.text })
  })
}

fn tweaks_of(word: Str) -> List<Tweak> {
  letters = letters_of(word)
  var tweaks = List<Tweak>()
  for at, letter in letters {
    if letters.get(at + 1) is some(next) and next.is_vowel() { continue }
    (from, to) = (letter.from, letter.to)
    if letters.get(at - 1) is some(before) and before.is_vowel() {
      // After a capital, a plain N may be a full n.
      put = if has_small_letter(word[before.from..before.to]) { "N" } else { "Ñ" }
      if letter.sound == "n" { tweaks.push(Tweak { word, from, to, put }) }
    } else if letter.kind == :short_vowel {
      tweaks.push(Tweak { word, from, to, put: word[from..to].repeat(2) })
    }
  }

  tweaks
}

// The ways that make these changes, which come leftmost first.
pub fn ways_with(tweaks: [Tweak]) -> List<Way> {
  var said = Map<Text, Text>()
  for tweak in reverse tweaks {
    edit spelling = said.get_or_insert(tweak.word, tweak.word)
    spelling = "{spelling[..tweak.from]}{tweak.put}{spelling[tweak.to..]}"
  }

  said.map((word, spelling) => Way { word: headword(word), said: spelling }).reversed()
}
