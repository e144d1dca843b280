// Works out which lengths a syllable may have, from its letters and its neighbors.
import ./divide { Part }
import ./letters { spelling }
import ./sound { Length, ShortBeat }

// Why a syllable can be read in two ways.
pub table Doubt | reason: Str {
  small_word    | "Small words like this one are said either way."
  word_ending   | "A vowel that ends a word can be held or clipped."
  link          | "An e or o that stands alone can be held or clipped."
  grafting      | "Its last consonant can stay, or run on into the vowel that follows."
  soft_vowel    | "This vowel is often lightened in verse."
  future        | "In a future ending such as -eNge or -uuNgaa, this syllable can be held or clipped."
  glide         | "After a long vowel, the ye of a word such as jaayegaa can be held or clipped."
  nasal         | "Before g or k, a nasal can be said as a full n, or only through the nose."
  grafted_nasal | "Its nasal can be a full n or only through the nose, and its last consonant can stay or run on into the vowel that follows."
  ain           | "An ain after a long vowel can be sounded, or lost in the vowel."
}

pub data Weighed { lengths: List<Length>, doubt: Doubt? = none }

// How a syllable ends: as jaa does, as jaaN does, or in a short vowel or a consonant.
pub type Ending = long_vowel | nasal_long_vowel | other

pub fn ending_of(part: Part) -> Ending {
  at = part.find_where(letter => letter.is_vowel()) else return :other
  after = part[at + 1..]
  if part[at].kind != :long_vowel or after.any(letter => letter.kind == :consonant) {
    return :other
  }

  if after.is_empty() { :long_vowel } else { :nasal_long_vowel }
}

// A syllable among its neighbors. `word` is the whole word's standard spelling, and `follows` is
// how the syllable before it in that word ends.
pub data Setting {
  part: Part,
  word: Text,
  starts_word: Bool,
  ends_word: Bool,
  sounds_like_link: Bool,
  follows: Ending,
}

const small_words: List<Text> = [
  "bhii", "do", "hai", "haiN", "hii", "ho", "hoN", "huuN", "jo", "kaa", "ke", "kii", "ko", "maiN",
  "meN", "ne", "pe", "saa", "se", "sii", "so", "thaa", "the", "thii", "thiiN", "to", "tuu", "vo",
  "voh", "vuh", "ye", "yeh", "yih", "yuuN",
]

const short_words: List<Text> = ["ba", "kih", "na", "nah", "zi"]

const soft_starts: List<Text> = [
  "koi", "koii", "mera", "meraa", "mere", "meri", "merii", "tera", "teraa", "tere", "teri", "terii",
]

// A word's last vowel is often typed single, as in karuuNga.
const future_endings: List<Text> = ["eNge", "eNgi", "eNgii", "uuNga", "uuNgaa", "uuNgi", "uuNgii"]

pub fn Setting.vowel_at(self) -> Size? { @part.find_where(letter => letter.is_vowel()) }

fn Setting.closing_consonants(self) -> Size {
  vowel = @vowel_at() else return 0
  @part[vowel..].count(letter => letter.kind == :consonant)
}

// The e of mehfil and the o of shohrat are short, but the o of koh and andoh is long.
pub fn Setting.has_long_vowel(self, next: read Setting?) -> Bool {
  at = @vowel_at() else return false
  vowel = @part[at]
  if @part.get(at + 1)?.sound != "h" or vowel.sound is not "e" | "o" {
    return vowel.kind == :long_vowel
  }

  vowel.sound == "o" and (@ends_word or next is some(after) and after.sounds_like_link)
}

// The eN of jaaeNge, but not the deN of deNge, which is the whole of the verb's stem.
fn Setting.starts_future_ending(self, next: read Setting?) -> Bool {
  last = next else return false
  if @starts_word or @ends_word or not last.ends_word { return false }
  spelled = spelling(@part) + spelling(last.part)
  future_endings.any(ending => spelled.ends_with(ending))
}

// The ye of jaayegaa, which is the e of jaaegaa.
fn Setting.is_glide(self) -> Bool {
  @follows == :long_vowel and not @ends_word and spelling(@part) == "ye"
}

// The e of jaa-e and the eN of jaa-eN trail off a long syllable just as the r of yaar does.
pub fn Setting.short_beat(self) -> ShortBeat {
  if not @ends_word or @follows is not :long_vowel | :nasal_long_vowel { return :short }
  match spelling(@part) {
    "e" | "ye" | "o" => :slight
    "eN" | "yeN" | "oN" => :short_or_slight
    else => :short
  }
}

// The nasal of raNg or haNgaama, which has a short vowel before it and a g or k after it.
pub fn Setting.may_have_full_n(self, next: read Setting?) -> Bool {
  at = @vowel_at() else return false
  letters = if not @ends_word and next is some(after) { @part + after.part } else { @part }
  letters[at].kind == :short_vowel
    and letters.get(at + 1)?.kind == :nasal
    and letters.get(at + 2)?.sound is some("g" | "gh" | "k" | "kh")
}

// The ain of vaa'de, which closes its syllable after a long vowel and has a consonant after it.
fn Setting.may_lose_ain(self, next: read Setting?) -> Bool {
  at = @vowel_at() else return false
  @part[at].kind == :long_vowel
    and spelling(@part[at + 1..]) == "'"
    and not @ends_word
    and next?.part[0].kind == :consonant
}

// Prosodists count a syllable's letters as Urdu script writes them, where a long vowel adds one.
fn Setting.letters(self, next: read Setting?) -> Int {
  @closing_consonants() + if @has_long_vowel(next) { 2 } else { 1 }
}

// Some syllables have a second reading, with a letter more or a letter fewer than the plain one.
pub fn weigh(setting: Setting, next: read Setting?) -> Weighed {
  // A second reading never takes a length away.
  claim every length in weigh_plainly(setting, next).lengths { result.lengths.has(length) }

  plain = weigh_plainly(setting, next)
  if plain.lengths.is_empty() { return plain }

  letters = setting.letters(next)
  if setting.may_have_full_n(next) {
    doubt: Doubt = if plain.doubt == :grafting { :grafted_nasal } else { :nasal }
    return plain.widened(weigh_letters(letters + 1, next), doubt)
  }

  if setting.starts_future_ending(next) {
    return plain.widened(weigh_letters(letters - 1, next), :future)
  }

  if setting.is_glide() { return plain.widened(firm(:short), :glide) }
  if setting.may_lose_ain(next) { return plain.widened(weigh_letters(letters - 1, next), :ain) }
  plain
}

// Opens the lengths of a second reading too, with the fullest first.
fn Weighed.widened(self, second: Weighed, doubt: Doubt) -> Weighed {
  claim every length: Length {
    result.lengths.has(length) == (@lengths.has(length) or second.lengths.has(length))
  }

  fullest_first: List<Length> = [:overlong, :long, :short]
  lengths = fullest_first.filter(length => @lengths.has(length) or second.lengths.has(length))
  if lengths == @lengths { self } else { Weighed { lengths, doubt } }
}

// A syllable that can't be read has no lengths at all, so no line that holds it can scan.
fn weigh_plainly(setting: Setting, next: read Setting?) -> Weighed {
  if setting.part.any(letter => letter.kind == :foreign) { return Weighed { lengths: [] } }
  if setting.vowel_at() is none {
    is_one_consonant = setting.part.size == 1 and setting.part[0].kind == :consonant
    return Weighed { lengths: if is_one_consonant { [:short] } else { [] } }
  }

  if setting.sounds_like_link { return either(:link) }
  if setting.starts_word and setting.ends_word and weigh_whole_word(setting) is some(known) {
    return known
  }

  if setting.closing_consonants() > 0 {
    weigh_letters(setting.letters(next), next)
  } else {
    weigh_open(setting, next)
  }
}

fn weigh_whole_word(setting: Setting) -> Weighed? {
  if short_words.has(setting.word) { return firm(:short) }
  if setting.word == "aur" {
    return Weighed { lengths: [:overlong, :long], doubt: :soft_vowel }
  }

  if small_words.has(with_long_vowel(setting)) { return either(:small_word) }
  if setting.closing_consonants() == 0 { firm(:long) } else { none }
}

// No other word of one syllable ends in a short vowel, so ka and kya stand for kaa and kyaa.
fn with_long_vowel(setting: Setting) -> Text {
  if setting.closing_consonants() > 0 { return setting.word }
  setting.part
    .map(letter => letter.sound.repeat(if letter.kind == :short_vowel { 2 } else { 1 }))
    .join("")
}

// The last of the letters moves over to a link, and may run on into any other vowel that follows.
fn weigh_letters(letters: Int, next: read Setting?) -> Weighed {
  (whole, grafted) = (length_of(letters), length_of(letters - 1))
  after = next else return firm(whole)
  if after.sounds_like_link { return firm(grafted) }
  if after.vowel_at() != 0 or grafted == whole { return firm(whole) }
  Weighed { lengths: [whole, grafted], doubt: :grafting }
}

fn weigh_open(setting: Setting, next: read Setting?) -> Weighed {
  spelled = spelling(setting.part)
  if setting.ends_word {
    return if spelled.ends_with("aaN") { firm(:long) } else { either(:word_ending) }
  }

  if not setting.has_long_vowel(next) { return firm(:short) }

  following = next.map(after => after.part[0])
  is_soft = setting.starts_word and soft_starts.has(setting.word)
    or (spelled.ends_with("ii") or spelled.ends_with("uu"))
      and following is some(letter)
      and letter.is_vowel()
    or (spelled.ends_with("e") or spelled.ends_with("o")) and following?.sound == "h"
  if is_soft { either(:soft_vowel) } else { firm(:long) }
}

table length_of(letters: Int) -> Length {
  1    => :short
  2    => :long
  else => :overlong
}

fn firm(length: Length) -> Weighed { Weighed { lengths: [length] } }

fn either(doubt: Doubt) -> Weighed { Weighed { lengths: [:long, :short], doubt } }
