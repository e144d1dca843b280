// Chooses what to ask the poet. A doubtful syllable is only worth a question if her answer would
// change which meters are left.
import ./prosody { Meter, Prosody }
import ./scansion { can_scan }
import ./sound { Length, Sound }

// One way to say the syllable, and the meters that it leaves.
pub data Option { key length: Length, meters: List<Meter> }

pub data Question { at: Size, options: List<Option> }

// Returns the question that settles the most, or none if no syllable's length decides anything.
pub fn next_question(sounds: [Sound], prosody: Prosody) -> Question? {
  claim if result is some(question) {
    question.at < sounds.size and decides(sounds, question.at, prosody)
  }

  claim if result is some(question) { has_true_options(question, sounds, prosody) }
  claim if result is none {
    every at in 0..sounds.size { not decides(sounds, at, prosody) }
  }

  var best: Question? = none
  for at in 0..sounds.size {
    question = question_about(sounds, at, prosody) else continue
    if best is some(other) and other.most_left() <= question.most_left() { continue }
    best = question
  }

  best
}

pub spec fn decides(sounds: [Sound], at: Size, prosody: Prosody) -> Bool {
  any one in sounds[at].lengths {
    any other in sounds[at].lengths { tells_apart(sounds, at, one, other, prosody) }
  }
}

// She's offered each length that leaves some meter, and is shown just the meters that it leaves.
pub spec fn has_true_options(question: Question, sounds: [Sound], prosody: Prosody) -> Bool {
  at = question.at
  at < sounds.size
    and (every option in question.options {
      sounds[at].lengths.has(option.length)
        and not option.meters.is_empty()
        and every meter: Meter {
          option.meters.has(meter)
            == (prosody.meters.has(meter) and fits_if(sounds, at, option.length, meter, prosody))
        }
    })
    and every length in sounds[at].lengths {
      if any meter in prosody.meters { fits_if(sounds, at, length, meter, prosody) } {
        any option in question.options { option.length == length }
      }
    }
}

// Said one way, the syllable lets the line fit a meter. Said the other way, it rules that meter
// out, but the line still fits some other.
fn tells_apart(sounds: [Sound], at: Size, one: Length, other: Length, prosody: Prosody) -> Bool {
  require at < sounds.size
  spec is_one_lost = any meter in prosody.meters {
    fits_if(sounds, at, one, meter, prosody) and not fits_if(sounds, at, other, meter, prosody)
  }

  spec is_one_kept = any meter in prosody.meters { fits_if(sounds, at, other, meter, prosody) }
  claim result == (is_one_lost and is_one_kept)

  if one == other { return false }
  kept = prosody.fitting(said_as(sounds, at, other))
  not kept.is_empty()
    and prosody.fitting(said_as(sounds, at, one)).any(meter => not kept.has(meter))
}

spec fn fits_if(sounds: [Sound], at: Size, length: Length, meter: Meter, prosody: Prosody) -> Bool {
  can_scan(said_as(sounds, at, length), meter.places, prosody.allowed, 0)
}

fn question_about(sounds: [Sound], at: Size, prosody: Prosody) -> Question? {
  require at < sounds.size
  claim (result is not none) == decides(sounds, at, prosody)
  claim if result is some(question) {
    question.at == at and has_true_options(question, sounds, prosody)
  }

  lengths = sounds[at].lengths
  if not lengths.any(one => lengths.any(other => tells_apart(sounds, at, one, other, prosody))) {
    return none
  }

  Question { at, options: lengths.filter_map(length => option_for(sounds, at, length, prosody)) }
}

fn option_for(sounds: [Sound], at: Size, length: Length, prosody: Prosody) -> Option? {
  require at < sounds.size
  claim (result is not none)
    == any meter in prosody.meters { fits_if(sounds, at, length, meter, prosody) }

  meters = prosody.fitting(said_as(sounds, at, length))
  if meters.is_empty() { none } else { Option { length, meters } }
}

fn Question.most_left(self) -> Int { @options.map(option => option.meters.size).max() else 0 }

fn said_as(sounds: [Sound], at: Size, length: Length) -> List<Sound> {
  require at < sounds.size
  claim result
    == sounds.with_item_at(at, Sound { lengths: [length], when_short: sounds[at].when_short })

  var said: List<Sound> = sounds
  said[at].lengths = [length]
  said
}
