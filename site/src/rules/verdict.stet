// What the page says about a line.
import ./allowance { Allowance }
import ./interview { Question, decides, has_true_options, next_question }
import ./poem { Poem, fits_accepted }
import ./prosody { Meter, Prosody }
import ./repair { Alignment, Step, align, is_repair, marks_in }
import ./scan { scan }
import ./scansion { Placing, accounts_for, can_scan }
import ./sound { Sound }

// Past this, it's surely several lines run together, and no repair would mean anything.
pub const max_syllables = 60
const nearest_shown = 3

pub data Match { meter: Meter, placings: List<Placing> }
pub data Comparison { meter: Meter, alignment: Alignment }

// A line only stumbles against the meter of its own poem. With no accepted line to set that meter,
// one that fits nothing is merely unlisted.
pub type Verdict =
  | blank
  | unreadable(at: Size)
  | too_long
  | scans(matches: List<Match>, question: Question?)
  | stumbles(against: Comparison, elsewhere: List<Meter>)
  | unlisted

pub fn judge(poem: Poem, at: Size) -> Verdict {
  require at < poem.verses.size
  spec sounds = poem.verses[at].line.sounds
  spec allowed = poem.prosody.allowed

  // A line is said to scan just when it can, in a listed meter that fits every accepted line.
  claim (result is :scans(..)) == any meter in poem.prosody.meters {
    fits_accepted(meter, poem.verses, poem.prosody) and can_scan(sounds, meter.places, allowed, 0)
  }

  // The meters that are named are just those, and each has every syllable accounted for.
  claim if result is :scans(matches, _) {
    every meter: Meter {
      meters_of(matches).has(meter)
        == (poem.meters().has(meter) and can_scan(sounds, meter.places, allowed, 0))
    }
  }

  claim if result is :scans(matches, _) {
    every found in matches {
      accounts_for(found.placings, sounds, found.meter.places, allowed, 0)
    }
  }

  // She's asked about a syllable only if it decides among them, and is asked if any does.
  claim if result is :scans(matches, some(asked)) {
    asked.at < sounds.size
      and decides(sounds, asked.at, Prosody { meters: meters_of(matches), allowed })
  }

  claim if result is :scans(matches, none) {
    every syllable in 0..sounds.size {
      not decides(sounds, syllable, Prosody { meters: meters_of(matches), allowed })
    }
  }

  claim if result is :scans(matches, some(asked)) {
    has_true_options(asked, sounds, Prosody { meters: meters_of(matches), allowed })
  }

  // She's never asked about a syllable that she has answered for.
  claim if result is :scans(_, some(asked)) { poem.verses[at].line.answer_at(asked.at) is none }

  // She's never told to mend a line for missing the list, or one that she has had accepted.
  claim if result is :stumbles(against, _) {
    poem.has_meter()
      and not poem.verses[at].is_accepted
      and fits_accepted(against.meter, poem.verses, poem.prosody)
  }

  claim if poem.verses[at].is_accepted { result is :scans(..) }

  // A readable line that doesn't scan stumbles if the poem has a meter, and is unlisted if not.
  spec syllables = poem.verses[at].line.syllables
  spec is_readable = 1 <= syllables.size <= 60
    and every syllable in syllables { not syllable.sound.lengths.is_empty() }
  spec is_set = any verse in poem.verses { verse.is_accepted }
  claim (result is :stumbles(..)) == (is_readable and is_set and result is not :scans(..))
  claim (result is :unlisted) == (is_readable and not is_set and result is not :scans(..))
  claim if result is :unreadable(first) { syllables.get(first)?.sound.lengths == some([]) }

  // It's laid along one of the poem's meters with at least one mark, and none of them takes fewer.
  claim if result is :stumbles(against, _) {
    poem.meters().has(against.meter)
      and is_repair(against.alignment.steps, sounds, against.meter.places, allowed)
      and marks_in(against.alignment.steps) >= 1
  }

  claim if result is :stumbles(against, _) {
    every meter in poem.meters() {
      needs_at_least(marks_in(against.alignment.steps), sounds, meter, allowed)
    }
  }

  // She's told of every other listed meter that it would fit by itself.
  claim if result is :stumbles(_, elsewhere) {
    every meter: Meter {
      elsewhere.has(meter)
        == (poem.prosody.meters.has(meter) and can_scan(sounds, meter.places, allowed, 0))
    }
  }

  line = poem.verses[at].line
  carried = Prosody { meters: poem.meters(), allowed: poem.prosody.allowed }
  matches = matches_of(line.sounds, carried)
  if not matches.is_empty() {
    left = Prosody { meters: meters_of(matches), allowed: carried.allowed }
    return :scans(matches, next_question(line.sounds, left))
  }

  if line.syllables.is_empty() { return :blank }
  if line.syllables.find_where(syllable => not syllable.is_readable()) is some(first) {
    return :unreadable(first)
  }

  if line.syllables.size > max_syllables { return :too_long }

  if not poem.has_meter() { return :unlisted }
  :stumbles(smallest_repair(line.sounds, carried), poem.prosody.fitting(line.sounds))
}

spec fn needs_at_least(marks: Int, sounds: [Sound], meter: Meter, allowed: [Allowance]) -> Bool {
  every steps: List<Step> {
    if is_repair(steps, sounds, meter.places, allowed) { marks <= marks_in(steps) }
  }
}

fn smallest_repair(sounds: [Sound], prosody: Prosody) -> Comparison {
  proved require not prosody.meters.is_empty()
  spec steps = result.alignment.steps
  spec allowed = prosody.allowed
  claim prosody.meters.has(result.meter) and is_repair(steps, sounds, result.meter.places, allowed)
  claim marks_in(steps) >= 1 or can_scan(sounds, result.meter.places, allowed, 0)
  claim every meter in prosody.meters { needs_at_least(marks_in(steps), sounds, meter, allowed) }

  compared = prosody.meters.map(meter => compare(sounds, meter, prosody.allowed))
  compared.sorted_by(it => (marks_in(it.alignment.steps), it.alignment.cost))[0]
}

// The listed meters that come closest to an unlisted line. This is the slowest thing that the page
// does, so it's kept out of `judge`, and only done for the line that's in view.
pub fn nearest_meters(sounds: [Sound], prosody: Prosody) -> List<Comparison> {
  compared = prosody.meters
    .map(meter => compare(sounds, meter, prosody.allowed))
    .sorted_by(it => it.alignment.cost)
  compared[..min(compared.size, nearest_shown)]
}

pub fn meters_of(matches: [Match]) -> List<Meter> { matches.map(found => found.meter) }

fn matches_of(sounds: [Sound], prosody: Prosody) -> List<Match> {
  claim result.is_empty()
    == every meter in prosody.meters { not can_scan(sounds, meter.places, prosody.allowed, 0) }
  claim every meter: Meter {
    meters_of(result).has(meter)
      == (prosody.meters.has(meter) and can_scan(sounds, meter.places, prosody.allowed, 0))
  }

  claim every found in result {
    prosody.meters.has(found.meter)
      and accounts_for(found.placings, sounds, found.meter.places, prosody.allowed, 0)
  }

  prosody.meters.filter_map(meter => Match {
    meter,
    placings: try scan(sounds, meter.places, prosody.allowed),
  })
}

fn compare(sounds: [Sound], meter: Meter, allowed: [Allowance]) -> Comparison {
  spec steps = result.alignment.steps
  claim result.meter == meter and is_repair(steps, sounds, meter.places, allowed)
  claim needs_at_least(marks_in(steps), sounds, meter, allowed)
  claim marks_in(steps) >= 1 or can_scan(sounds, meter.places, allowed, 0)

  Comparison { meter, alignment: align(sounds, meter.places, allowed) }
}
