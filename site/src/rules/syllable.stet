// Turns a typed line into syllables that can be scanned.
import ./divide { Word, hold, spelling, words_of }
import ./letters { a_row_has_no_holes, is_row, typed_in, typed_under }
import ./sound { Sound }
import ./weigh { Doubt, Setting, weigh, weigh_plainly }

// `text` is the poet's own, from the offset `from` in her line. If the syllable is read as
// overlong, its short part begins at `tail_at` in that text.
pub data Syllable {
  text: Text,
  from: Size,
  tail_at: Size,
  ends_word: Bool,
  sound: Sound,
  doubt: Doubt?,
}

pub fn Syllable.is_readable(self) -> Bool { not @sound.lengths.is_empty() }

// Each syllable is cut from her own text, and each letter that she typed is in just one, in order.
pub spec fn hold_every_letter(syllables: [Syllable], line: Str) -> Bool {
  (every syllable in syllables { appears_at(line, syllable.text, syllable.from) })
    and syllables.flat_map(syllable => typed_within(syllable, line)) == typed_in(line, 0, line.size)
}

spec fn typed_within(syllable: Syllable, line: Str) -> [Int] {
  end = syllable.from + syllable.text.size
  if end <= line.size { typed_in(line, syllable.from, end) } else { [] }
}

pub fn syllables_of(line: Str) -> List<Syllable> {
  claim hold_every_letter(result, line)

  settings = settings_of(line)
  var syllables = List<Syllable>()
  for at in 0..settings.size {
    invariant every syllable in syllables { appears_at(line, syllable.text, syllable.from) }
    invariant syllables.flat_map(syllable => typed_within(syllable, line))
      == settings.map(setting => setting.part)[..at].flat_map(part => typed_under(part, line))

    syllables.push(syllable_at(settings, at, line))
  }

  syllables
}

fn syllable_at(settings: [Setting], at: Size, line: Str) -> Syllable {
  proved require at < settings.size and is_row(settings[at].part, line)
  claim appears_at(line, result.text, result.from)
  claim typed_within(result, line) == typed_under(settings[at].part, line)

  setting = settings[at]
  next: read Setting? = settings.get(at + 1)
  (from, to) = (setting.part[0].from, setting.part[setting.part.size - 1].to)
  proof a_row_has_no_holes(setting.part, line, from, to)
  weighed = weigh(setting, next)
  Syllable {
    text: line[from..to],
    from,
    tail_at: (tail_start(setting, next) else to) - from,
    ends_word: setting.ends_word,
    sound: Sound { lengths: weighed.lengths, is_slight: is_slight(settings, at) },
    doubt: weighed.doubt,
  }
}

fn settings_of(line: Str) -> List<Setting> {
  claim hold(result.map(setting => setting.part), typed_in(line, 0, line.size), line)

  var settings = List<Setting>()
  words = words_of(line)
  for done, word in words {
    invariant settings.map(setting => setting.part) == words[..done].flat_map(it => it.parts)

    settings += settings_in(word)
  }

  settings
}

fn settings_in(word: Word) -> List<Setting> {
  claim result.map(setting => setting.part) == word.parts

  spelled = word.spelling()
  List.filled_by(word.parts.size, at => Setting {
    part: word.parts[at],
    word: spelled,
    starts_word: at == 0,
    ends_word: at == word.parts.size - 1,
  })
}

// The long part takes one consonant after a short vowel, as in dar|d, and none in yaa|r or raN|g.
fn tail_start(setting: Setting, next: read Setting?) -> Size? {
  closing = setting.part[try setting.vowel_at()..].filter(letter => letter.kind == :consonant)
  is_long_already = setting.has_long_vowel(next) or setting.may_have_full_n(next)
  closing.get(if is_long_already { 0 } else { 1 })?.from
}

// The e of jaa-e, and the r of yaa-r, trail off a long syllable just as the r of yaar does.
fn is_slight(settings: [Setting], at: Size) -> Bool {
  setting = settings[at]
  if setting.starts_word or not setting.ends_word { return false }
  before = settings[at - 1]
  if setting.vowel_at() is none {
    // A slight sound can't be drawn out to end a line. So there, the second reading of raN-g
    // doesn't make its g slight, which would take an ending away from the plain reading.
    is_last = at == settings.size - 1
    weighed = if is_last { weigh_plainly(before, setting) } else { weigh(before, setting) }
    return weighed.lengths.has(:long)
  }

  spelling(setting.part) is "e" | "ye" | "o"
    and before.closing_consonants() == 0
    and before.has_long_vowel(setting)
}
