// Turns a typed line into syllables that can be scanned.
import ./divide { Part, Word, hold, words_of }
import ./letters { a_row_has_no_holes, is_row, spelling, typed_in, typed_under }
import ./links { sounds_like_link }
import ./sound { Sound }
import ./weigh { Doubt, Setting, ending_of, weigh }

// `text` is the poet's own, from the offset `from` in what's read. If the syllable is read as
// overlong, its short part begins at `tail_at` in that text. Her answer is saved under its
// `number`.
pub data Syllable {
  text: Text,
  from: Size,
  tail_at: Size,
  number: Int,
  ends_word: Bool,
  has_silent_i: Bool,
  sound: Sound,
  doubt: Doubt?,
}

pub fn Syllable.is_readable(self) -> Bool { not @sound.lengths.is_empty() }

pub fn Syllable.is_doubtful(self) -> Bool { @sound.lengths.size > 1 }

// Each syllable is cut from her own text, and each letter that she typed is in just one, in order.
pub spec fn hold_every_letter(syllables: [Syllable], line: Str) -> Bool {
  (every syllable in syllables { appears_at(line, syllable.text, syllable.from) })
    and syllables.flat_map(syllable => typed_within(syllable, line)) == typed_in(line, 0, line.size)
}

spec fn typed_within(syllable: Syllable, line: Str) -> [Int] {
  end = syllable.from + syllable.text.size
  if end <= line.size { typed_in(line, syllable.from, end) } else { [] }
}

pub spec fn have_own_numbers(syllables: [Syllable]) -> Bool {
  every later in 0..syllables.size {
    every earlier in 0..later { syllables[earlier].number < syllables[later].number }
  }
}

pub fn syllables_of(line: Str) -> List<Syllable> {
  claim hold_every_letter(result, line) and have_own_numbers(result)

  settings = settings_of(line)
  var syllables = List<Syllable>(), counted = 0
  for at in 0..settings.size {
    invariant every syllable in syllables { appears_at(line, syllable.text, syllable.from) }
    invariant syllables.flat_map(syllable => typed_within(syllable, line))
      == settings.map(setting => setting.part)[..at].flat_map(part => typed_under(part, line))
    invariant have_own_numbers(syllables) and every it in syllables { it.number < counted }

    (pieces, own) = pieces_in(settings[at].part)
    syllables.push(syllable_at(settings, at, counted + own, line))
    counted += pieces
  }

  syllables
}

// How many numbers a syllable takes up, and which of them is its own. Saved notebooks count each
// piece that she hyphens off, since those were once syllables. A joined syllable goes by the number
// of a piece with no vowel, which could never be answered for. So an answer that was given for the
// raN of raN-g isn't taken for one about the whole.
fn pieces_in(part: Part) -> (Int, Int) {
  claim 0 <= result.1 < result.0

  vowel = part.find_where(letter => letter.is_vowel()) else return (1, 0)
  joins = part.count(letter => letter.joins)
  join =
    part[..vowel].find_last_where(letter => letter.joins) else return (joins + 1, min(joins, 1))

  // The silent i of d-uniyaa was a syllable too.
  (joins + if join == vowel - 1 and spelling(part[join..]) is "duni" | "dari" { 2 } else { 1 }, 0)
}

fn syllable_at(settings: [Setting], at: Size, number: Int, line: Str) -> Syllable {
  proved require at < settings.size and is_row(settings[at].part, line)
  claim appears_at(line, result.text, result.from) and result.number == number
  claim typed_within(result, line) == typed_under(settings[at].part, line)

  setting = settings[at]
  next: read Setting? = settings.get(at + 1)
  (from, to) = (setting.part[0].from, setting.part[setting.part.size - 1].to)
  proof a_row_has_no_holes(setting.part, line, from, to)
  weighed = weigh(setting, next)
  Syllable {
    text: line[from..to],
    from,
    tail_at: (tail_start(setting, next) else to) - from,
    number,
    ends_word: setting.ends_word,
    has_silent_i: setting.part.count(letter => letter.is_vowel()) > 1,
    sound: Sound { lengths: weighed.lengths, when_short: setting.short_beat() },
    doubt: weighed.doubt,
  }
}

fn settings_of(line: Str) -> List<Setting> {
  claim hold(result.map(setting => setting.part), typed_in(line, 0, line.size), line)

  var settings = List<Setting>()
  words = words_of(line)
  for done, word in words {
    invariant settings.map(setting => setting.part) == words[..done].flat_map(it => it.parts)

    settings += settings_in(word)
  }

  settings
}

fn settings_in(word: Word) -> List<Setting> {
  claim result.map(setting => setting.part) == word.parts

  spelled = word.spelling()
  List.filled_by(word.parts.size, at => Setting {
    part: word.parts[at],
    word: spelled,
    starts_word: at == 0,
    ends_word: at == word.parts.size - 1,
    sounds_like_link: sounds_like_link(word.parts, at),
    follows: if at == 0 { :other } else { ending_of(word.parts[at - 1]) },
  })
}

// The long part takes one consonant after a short vowel, as in dar|d, and none in yaa|r or raN|g.
fn tail_start(setting: Setting, next: read Setting?) -> Size? {
  closing = setting.part[try setting.vowel_at()..].filter(letter => letter.kind == :consonant)
  is_long_already = setting.has_long_vowel(next) or setting.may_have_full_n(next)
  closing.get(if is_long_already { 0 } else { 1 })?.from
}

// Whether the line had another rhythm when each khv was one sound, and each piece a syllable.
pub fn was_misread(line: Str) -> Bool {
  settings = settings_of(line)
  any at, setting in settings {
    has_parted_khv(setting, settings.get(at + 1)) or is_new_join(setting, settings.get(at + 1))
  }
}

fn has_parted_khv(setting: Setting, next: read Setting?) -> Bool {
  letters = if next is some(after) { setting.part + after.part } else { setting.part }
  any at in 1..letters.size {
    spelling(letters[at - 1..=at]) == "khv" and letters[at - 1].to == letters[at].from
  }
}

// Joining made no difference to dar-d or yaa-r, whose last consonant was a short already.
fn is_new_join(setting: Setting, next: read Setting?) -> Bool {
  join = setting.part.first_where(letter => letter.joins) else return false
  last = setting.part[setting.part.size - 1]
  join.to != last.from
    or tail_start(setting, next) != last.from
    or setting.may_have_full_n(next)
    or not weigh(setting, next).lengths.has(:overlong)
}
