// Chooses what to ask the poet. A doubtful syllable is only worth a question if her answer would
// change which meters are left.
import ./prosody { Meter, Prosody }
import ./scansion { can_scan }
import ./sound { Length, Sound }

// One way to say the syllable, and the meters that it leaves.
pub data Option { key length: Length, meters: List<Meter> }

pub data Question { at: Size, options: List<Option> }

// Returns the question that settles the most, or none if no syllable's length decides anything.
pub fn next_question(sounds: [Sound], prosody: Prosody) -> Question? {
  claim if result is some(question) {
    question.at < sounds.size and decides(sounds, question.at, prosody)
  }

  claim if result is none {
    every at in 0..sounds.size { not decides(sounds, at, prosody) }
  }

  var best: Question? = none
  for at in 0..sounds.size {
    question = question_about(sounds, at, prosody) else continue
    if best is some(other) and other.most_left() <= question.most_left() { continue }
    best = question
  }

  best
}

pub spec fn decides(sounds: [Sound], at: Size, prosody: Prosody) -> Bool {
  any one in sounds[at].lengths {
    any other in sounds[at].lengths { tells_apart(sounds, at, one, other, prosody) }
  }
}

// Said one way, the syllable lets the line fit a meter. Said the other way, it rules that meter
// out, but the line still fits some other.
fn tells_apart(sounds: [Sound], at: Size, one: Length, other: Length, prosody: Prosody) -> Bool {
  require at < sounds.size
  spec is_one_lost = any meter in prosody.meters {
    fits_if(sounds, at, one, meter, prosody) and not fits_if(sounds, at, other, meter, prosody)
  }

  spec is_one_kept = any meter in prosody.meters { fits_if(sounds, at, other, meter, prosody) }
  claim result == (is_one_lost and is_one_kept)

  if one == other { return false }
  kept = prosody.fitting(said_as(sounds, at, other))
  not kept.is_empty()
    and prosody.fitting(said_as(sounds, at, one)).any(meter => not kept.has(meter))
}

spec fn fits_if(sounds: [Sound], at: Size, length: Length, meter: Meter, prosody: Prosody) -> Bool {
  can_scan(said_as(sounds, at, length), meter.places, prosody.allowed, 0)
}

fn question_about(sounds: [Sound], at: Size, prosody: Prosody) -> Question? {
  require at < sounds.size
  claim (result is not none) == decides(sounds, at, prosody)
  claim if result is some(question) { question.at == at }

  lengths = sounds[at].lengths
  if not lengths.any(one => lengths.any(other => tells_apart(sounds, at, one, other, prosody))) {
    return none
  }

  options =
    lengths.map(length => Option { length, meters: prosody.fitting(said_as(sounds, at, length)) })
  Question { at, options: options.filter(option => not option.meters.is_empty()) }
}

fn Question.most_left(self) -> Int { @options.map(option => option.meters.size).max() else 0 }

fn said_as(sounds: [Sound], at: Size, length: Length) -> List<Sound> {
  require at < sounds.size
  claim result
    == sounds.with_item_at(at, Sound { lengths: [length], is_slight: sounds[at].is_slight })

  var said: List<Sound> = sounds
  said[at].lengths = [length]
  said
}
