// What it means for a line to scan. The spec functions here are the definition, which the search
// in scan.stet is proved against.
import ./allowance { Allowance }
import ./pattern { Place }
import ./sound { Beat, Length, Sound }

// A beat fills the places from `from` up to `to`, which may be none or two under an allowance.
pub data Seat { beat: Beat, from: Size, to: Size, allowance: Allowance? = none }

// How one syllable is said, and where it sits. Only an overlong syllable has a tail.
pub data Placing { length: Length, head: Seat, tail: Seat? = none }

pub fn Placing.end(self) -> Size {
  if @tail is some(tail) { tail.to } else { @head.to }
}

pub fn Placing.allowances(self) -> List<Allowance> {
  [@head.allowance, @tail?.allowance].filter_map(allowance => allowance)
}

// The beat is what the pattern asks for, or else what an allowance that's in force permits.
pub spec fn is_fair(seat: Seat, places: [Place], allowed: [Allowance]) -> Bool {
  (beat, from, to) = (seat.beat, seat.from, seat.to)
  if to > places.size { return false }
  allowance = seat.allowance else return to == from + 1 and places[from].kind.weight == beat.weight

  allowed.has(allowance) and match allowance {
    :short_for_long => to == from + 1 and beat != :long and places[from].kind == :either
    :long_for_pair => to == from + 2 and beat == :long and places[from].kind == :pair_start
    :long_ending => to == from + 1
      and to == places.size
      and beat is :short | :short_or_slight
      and places[from].kind.weight == :long
    :spare_at_end => to == from and to == places.size and beat is :slight | :short_or_slight
    :spare_at_pause => to == from
      and to > 0
      and beat is :slight | :short_or_slight
      and places[to - 1].ending == :pause
  }
}

// The syllable is said in one of the ways that it can be, and each of its beats has a fair seat.
pub spec fn is_placed(
  placing: Placing,
  sound: Sound,
  places: [Place],
  allowed: [Allowance],
) -> Bool {
  sound.lengths.has(placing.length)
    and placing.head.beat == sound.first_beat(placing.length)
    and is_fair(placing.head, places, allowed)
    and has_fair_tail(placing, places, allowed)
}

pub spec fn has_fair_tail(placing: Placing, places: [Place], allowed: [Allowance]) -> Bool {
  tail = placing.tail else return placing.length != :overlong
  placing.length == :overlong
    and tail.beat == :slight
    and tail.from == placing.head.to
    and is_fair(tail, places, allowed)
}

// Every syllable is placed, in order, and together they fill the pattern from `start` to its end,
// with no gap and no overlap.
pub spec fn accounts_for(
  placings: [Placing],
  sounds: [Sound],
  places: [Place],
  allowed: [Allowance],
  start: Int,
) -> Bool {
  decreases sounds.size

  if sounds.is_empty() { return placings.is_empty() and start == places.size }
  first = placings.first() else return false
  first.head.from == start
    and is_placed(first, sounds[0], places, allowed)
    and accounts_for(placings[1..], sounds[1..], places, allowed, first.end())
}

pub spec fn can_scan(sounds: [Sound], places: [Place], allowed: [Allowance], start: Int) -> Bool {
  any placings: List<Placing> { accounts_for(placings, sounds, places, allowed, start) }
}
