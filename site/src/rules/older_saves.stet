// All that's needed only for notebooks that an earlier version saved. None of it is prosody. It
// allows for three corrections to how her spelling is read, which are these, oldest first:
//
// - Final h. Subh, vajh and fath ended in one sound.
// - Joins and khv. A piece with no vowel, as in raN-g, was a syllable, and any khv was one sound.
// - Ye and eN. The ye of jaayegaa couldn't be clipped, nor the eN of jaa-eN go uncounted.
//
// A notebook doesn't say which version saved it, so every one is treated alike.
import ./divide { Part, has_silent_i, words_of }
import ./final_h { ends_like_subh }
import ./letters { spelling }
import ./line { Line }
import ./poem { Poem, Verse, follow, is_in_one_meter, support_for, words }
import ./prosody { Meter, Prosody, fits }
import ./sound { Sound }
import ./syllable { settings_of, tail_start }
import ./ways { Way }
import ./weigh { Setting, weigh }

// Answers are saved under the numbers that syllables had before joins, so one that's joined takes
// up several. `own` says which of those it goes by.
pub data Numbering { taken: Int, own: Int }

// A joined syllable goes by the number of a piece with no vowel, which could never be answered for.
// So an answer that was given for the raN of raN-g isn't taken for one about the whole.
pub fn numbering_of(part: Part) -> Numbering {
  claim 0 <= result.own < result.taken

  vowel = part.find_where(letter => letter.is_vowel()) else return Numbering { taken: 1, own: 0 }
  pieces = part.count(letter => letter.joins) + 1
  if not part[..vowel].any(letter => letter.joins) {
    return Numbering { taken: pieces, own: min(pieces - 1, 1) }
  }

  // With its d hyphened off, the silent i of d-uniyaa was a syllable too.
  was_i_spoken = part[vowel - 1].joins and has_silent_i(part)
  Numbering { taken: if was_i_spoken { pieces + 1 } else { pieces }, own: 0 }
}

// How many of some lines are read as they were before each of the first two corrections. The more
// there are, the likelier it is that she accepted them in the meter that they fit now.
pub data Uncorrected { since_before_joins_and_khv: Int, since_before_final_h: Int }

Uncorrected is Ordered

pub fn uncorrected_among(verses: [Verse]) -> Uncorrected {
  lines = verses.map(it => it.line.script.spoken).filter(it => not is_changed_by_joins_or_khv(it))
  Uncorrected {
    since_before_joins_and_khv: lines.size,
    since_before_final_h: lines.count(line => not is_changed_by_final_h(line)),
  }
}

fn is_changed_by_final_h(line: Str) -> Bool {
  words_of(line).any(word => word.parts.any(part => ends_like_subh(part)))
}

fn is_changed_by_joins_or_khv(line: Str) -> Bool {
  settings = settings_of(line)
  any at, setting in settings {
    is_changed_by_khv(setting, settings.get(at + 1))
      or is_changed_by_join(setting, settings.get(at + 1))
  }
}

fn is_changed_by_khv(setting: Setting, next: read Setting?) -> Bool {
  letters = if next is some(after) { setting.part + after.part } else { setting.part }
  any at in 1..letters.size {
    spelling(letters[at - 1..=at]) == "khv" and letters[at - 1].to == letters[at].from
  }
}

// Joining made no difference to dar-d or yaa-r, whose last consonant was a short already.
fn is_changed_by_join(setting: Setting, next: read Setting?) -> Bool {
  join = setting.part.first_where(letter => letter.joins) else return false
  last = setting.part[setting.part.size - 1]
  join.to != last.from
    or tail_start(setting, next) != last.from
    or setting.may_have_full_n(next)
    or not weigh(setting, next).lengths.has(:overlong)
}

// The poem that these saved lines open as. Lines that wait for their meter may fit another by a
// clipped ye or a spare eN, but they don't take the poem from those that she saw as accepted.
pub fn opened_poem(prosody: Prosody, verses: [Verse], ways: [Way]) -> Poem {
  proved require follow(verses, ways)
  claim result.prosody == prosody and result.ways == ways and words(result.verses) == words(verses)
  claim every at in 0..verses.size {
    result.verses[at].line == verses[at].line
      and if result.verses[at].is_accepted { verses[at].is_accepted }
  }

  claim if is_in_one_meter(verses, prosody) { result.verses == verses }

  poem = Poem(prosody, verses, ways: ways)
  if poem.verses == verses or verses.all(it => sounds_before_ye_and_en(it.line) == it.line.sounds) {
    return poem
  }

  meter = meter_before_ye_and_en(verses, prosody) else return poem
  Poem.in_one_of([meter], prosody, verses, ways)
}

// The meter that was best for the accepted lines then, unless none of them fitted any.
fn meter_before_ye_and_en(verses: [Verse], prosody: Prosody) -> Meter? {
  claim if result is some(meter) { prosody.meters.has(meter) }

  supported = prosody.meters.map(meter => {
    fitted = verses.filter(it => fits(sounds_before_ye_and_en(it.line), meter, prosody.allowed))
    (meter, support_for(meter, fitted, prosody))
  })

  (best, support) = try supported.max_by(it => it.1)
  if support.kept > 0 { best } else { none }
}

fn sounds_before_ye_and_en(line: Line) -> List<Sound> {
  List.filled_by(line.sounds.size, at => {
    (sound, is_glide) = (line.sounds[at], line.syllables[at].doubt == :glide)
    Sound {
      lengths: sound.lengths.filter(length => length != :short or not is_glide),
      when_short: if sound.when_short == :short_or_slight { :short } else { sound.when_short },
    }
  })
}
