// Rules for changing the list of meters.
import unicode
import ./allowance { Allowance }
import ./chart { weights_in }
import ./feet { foot_at }
import ./pattern { Kind, Mistake, Place }
import ./prosody { Meter, Prosody }
import ./sound { Sound }
import ./verdict { Comparison }

// A meter as it's being typed. `replaces` names the one that's being edited, if any.
pub data Draft { replaces: Text? = none, name: Text = "", notation: Text = "" }

pub type Problem = no_name | name_taken | same_as(Text) | notation(Mistake)

pub fn Problem.advice(self) -> Text {
  match self {
    :no_name => "Give the meter a name."
    :name_taken => "Another meter has that name."
    :same_as(name) => "That pattern is already listed, as {name}."
    :notation(mistake) => mistake.advice()
  }
}

pub fn draft_of(meter: Meter) -> Draft {
  Draft { replaces: meter.name, name: meter.name, notation: pattern.notation_of(meter.places) }
}

// The list as it would be with the draft saved. An edited meter keeps its place, and a new one
// goes first.
pub fn Draft.applied_to(self, prosody: Prosody) -> Prosody fails Problem {
  places = pattern.parse(@notation) catch mistake { fail Problem.notation(mistake) }
  name = unicode.trim(@name)
  others = prosody.meters.filter(meter => meter.name != @replaces)
  if others.first_where(meter => meter.places == places) is some(twin) {
    fail Problem.same_as(twin.name)
  }

  if name.is_empty() { fail Problem.no_name }
  if others.any(meter => unicode.name_key(meter.name) == unicode.name_key(name)) {
    fail Problem.name_taken
  }

  var meters = others
  at = prosody.meters.find_where(meter => meter.name == @replaces) else 0
  meters.insert(at, Meter(name, places))
  Prosody { ..prosody, meters }
}

// Puts the classical meters back as they were, and keeps her own.
pub fn with_restored(prosody: Prosody, originals: [Meter]) -> Prosody {
  own = prosody.meters.filter(
    meter => originals.all(it => it.name != meter.name and it.places != meter.places)
  )
  Prosody { ..prosody, meters: own + originals }
}

// A pattern that the line fits just as it stands. Its doubts are read, and its feet are drawn, as
// in the meter that it's nearest to.
pub fn rhythm_of(sounds: [Sound], nearest: read Comparison?, allowed: [Allowance]) -> Text {
  var places = List<Place>()
  for at, sound in sounds {
    step = nearest?.alignment.steps.first_where(it => it.has_syllable() and it.syllable == at)
    length = if step?.move is some(:fits(placing)) {
      placing.length
    } else {
      sound.lengths.first() else :long
    }

    has_spare = at == sounds.size - 1 and length == :overlong and allowed.has(:spare_at_end)
    for weight in weights_in(if has_spare { :long } else { length }) {
      places.push(Place { kind: if weight == :long { Kind.long } else { :short } })
    }

    if nearest is some(near)
        and step is some(taken)
        and at < sounds.size - 1
        and foot_at(near.meter.places, taken.from) != foot_at(near.meter.places, taken.to) {
      places[places.size - 1].ending = :foot
    }
  }

  pattern.notation_of(places)
}
