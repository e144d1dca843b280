// Turns a typed line into syllables that can be scanned.
import ./divide { Word, has_silent_i, hold, words_of }
import ./letters { a_row_has_no_holes, is_row, typed_in, typed_under }
import ./links { sounds_like_link }
import ./older_saves { numbering_of }
import ./sound { Sound }
import ./weigh { Doubt, Setting, ending_of, weigh }

// `text` is the poet's own, from the offset `from` in what's read. If the syllable is read as
// overlong, its short part begins at `tail_at` in that text. Her answer is saved under its
// `number`.
pub data Syllable {
  text: Text,
  from: Size,
  tail_at: Size,
  number: Int,
  ends_word: Bool,
  has_silent_i: Bool,
  sound: Sound,
  doubt: Doubt?,
}

pub fn Syllable.is_readable(self) -> Bool { not @sound.lengths.is_empty() }

pub fn Syllable.is_doubtful(self) -> Bool { @sound.lengths.size > 1 }

// Each syllable is cut from her own text, and each letter that she typed is in just one, in order.
pub spec fn hold_every_letter(syllables: [Syllable], line: Str) -> Bool {
  (every syllable in syllables { appears_at(line, syllable.text, syllable.from) })
    and syllables.flat_map(syllable => typed_within(syllable, line)) == typed_in(line, 0, line.size)
}

spec fn typed_within(syllable: Syllable, line: Str) -> [Int] {
  end = syllable.from + syllable.text.size
  if end <= line.size { typed_in(line, syllable.from, end) } else { [] }
}

pub spec fn have_own_numbers(syllables: [Syllable]) -> Bool {
  every later in 0..syllables.size {
    every earlier in 0..later { syllables[earlier].number < syllables[later].number }
  }
}

pub fn syllables_of(line: Str) -> List<Syllable> {
  claim hold_every_letter(result, line) and have_own_numbers(result)

  settings = settings_of(line)
  var syllables = List<Syllable>(), counted = 0
  for at in 0..settings.size {
    invariant every syllable in syllables { appears_at(line, syllable.text, syllable.from) }
    invariant syllables.flat_map(syllable => typed_within(syllable, line))
      == settings.map(setting => setting.part)[..at].flat_map(part => typed_under(part, line))
    invariant have_own_numbers(syllables) and every it in syllables { it.number < counted }

    numbering = numbering_of(settings[at].part)
    syllables.push(syllable_at(settings, at, counted + numbering.own, line))
    counted += numbering.taken
  }

  syllables
}

fn syllable_at(settings: [Setting], at: Size, number: Int, line: Str) -> Syllable {
  proved require at < settings.size and is_row(settings[at].part, line)
  claim appears_at(line, result.text, result.from) and result.number == number
  claim typed_within(result, line) == typed_under(settings[at].part, line)

  setting = settings[at]
  next: read Setting? = settings.get(at + 1)
  (from, to) = (setting.part[0].from, setting.part[setting.part.size - 1].to)
  proof a_row_has_no_holes(setting.part, line, from, to)
  weighed = weigh(setting, next)
  Syllable {
    text: line[from..to],
    from,
    tail_at: (tail_start(setting, next) else to) - from,
    number,
    ends_word: setting.ends_word,
    has_silent_i: has_silent_i(setting.part),
    sound: Sound { lengths: weighed.lengths, when_short: setting.short_beat() },
    doubt: weighed.doubt,
  }
}

pub fn settings_of(line: Str) -> List<Setting> {
  claim hold(result.map(setting => setting.part), typed_in(line, 0, line.size), line)

  var settings = List<Setting>()
  words = words_of(line)
  for done, word in words {
    invariant settings.map(setting => setting.part) == words[..done].flat_map(it => it.parts)

    settings += settings_in(word)
  }

  settings
}

fn settings_in(word: Word) -> List<Setting> {
  claim result.map(setting => setting.part) == word.parts

  spelled = word.spelling()
  List.filled_by(word.parts.size, at => Setting {
    part: word.parts[at],
    word: spelled,
    starts_word: at == 0,
    ends_word: at == word.parts.size - 1,
    sounds_like_link: sounds_like_link(word.parts, at),
    follows: if at == 0 { :other } else { ending_of(word.parts[at - 1]) },
  })
}

// The long part takes one consonant after a short vowel, as in dar|d, and none in yaa|r or raN|g.
pub fn tail_start(setting: Setting, next: read Setting?) -> Size? {
  closing = setting.part[try setting.vowel_at()..].filter(letter => letter.kind == :consonant)
  is_long_already = setting.has_long_vowel(next) or setting.may_have_full_n(next)
  closing.get(if is_long_already { 0 } else { 1 })?.from
}
