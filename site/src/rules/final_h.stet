// A consonant and an h are one sound, as in mujh and paRh, but a few words end in two. Those in rh
// are known as soon as their letters are read, since rh is two sounds before a vowel anyway. The
// rest aren't known until the word is divided, since subhdam has the word subh, and su-bhaav
// hasn't.
import ./letters { Letter, a_row_has_no_holes, is_row, parted, spelling, typed_under }

const sharh_words: List<Text> = ["sharh", "tarh"]
const subh_words: List<Text> = ["fath", "subh", "vajh"]

// Whether an rh that's typed after this text is two sounds. Elsewhere it stands for the Rh of paRh.
pub fn parts_rh_after(text: Str) -> Bool {
  sharh_words.any(word => {
    stem = word.trim_suffix("rh")
    text.last_bytes(stem.size).lower_ascii() == stem
  })
}

pub fn ends_like_subh(syllable: [Letter]) -> Bool {
  spelled = spelling(syllable)
  subh_words.any(word => spelled.ends_with(word))
}

// The syllable's letters, with the h parted from its consonant if it ends like subh.
pub fn with_final_h(syllable: [Letter], text: Str) -> List<Letter> {
  proved require is_row(syllable, text)
  claim is_row(result, text) and typed_under(result, text) == typed_under(syllable, text)

  if not ends_like_subh(syllable) { return syllable }
  last = syllable[syllable.size - 1]
  apart = parted(last, text)
  proof a_row_has_no_holes(apart, text, last.from, last.to)
  syllable[..syllable.size - 1] + apart
}
