// Searches for a way to say a line that fills a pattern.
import ./allowance { Allowance }
import ./pattern { Place }
import ./scansion { Placing, Seat, accounts_for, can_scan, has_fair_tail, is_fair, is_placed }
import ./sound { Beat, Length, Sound }

// Returns where each syllable sits, or none if no way of saying the line fills the pattern.
pub fn scan(sounds: [Sound], places: [Place], allowed: [Allowance]) -> List<Placing>? {
  claim if result is some(found) { accounts_for(found, sounds, places, allowed, 0) }
  claim (result is not none) == can_scan(sounds, places, allowed, 0)

  var dead_ends = Set<(Size, Size)>()
  search(sounds, places, allowed, 0, 0, edit dead_ends)
}

// Scans from the syllable `next` and the place `at`. Remembering the pairs that led nowhere keeps
// a line that's full of doubts from taking exponential time.
fn search(
  sounds: [Sound],
  places: [Place],
  allowed: [Allowance],
  next: Size,
  at: Size,
  edit dead_ends: Set<(Size, Size)>,
) -> List<Placing>? {
  require next <= sounds.size
  proved require are_dead(dead_ends, sounds, places, allowed)
  claim are_dead(dead_ends, sounds, places, allowed)
  claim if result is some(found) { accounts_for(found, sounds[next..], places, allowed, at) }
  claim if result is none { not can_scan(sounds[next..], places, allowed, at) }

  if next == sounds.size {
    return if at == places.size { some([]) } else { none }
  }

  if dead_ends.has((next, at)) { return none }

  options = placings(sounds[next], places, allowed, at)
  for tried, placing in options {
    invariant every earlier in options[..tried] {
      not can_scan(sounds[next + 1..], places, allowed, earlier.end())
    }

    var found =
      search(sounds, places, allowed, next + 1, placing.end(), edit dead_ends) else continue
    found.insert(0, placing)
    return found
  }

  dead_ends.add((next, at))
  none
}

spec fn are_dead(
  pairs: Set<(Size, Size)>,
  sounds: [Sound],
  places: [Place],
  allowed: [Allowance],
) -> Bool {
  every pair in pairs {
    pair.0 <= sounds.size and not can_scan(sounds[pair.0..], places, allowed, pair.1)
  }
}

// Every way in which a syllable can start at the place `at`, with its usual length first.
pub fn placings(sound: Sound, places: [Place], allowed: [Allowance], at: Size) -> List<Placing> {
  claim every placing: Placing {
    result.has(placing) == (placing.head.from == at and is_placed(placing, sound, places, allowed))
  }

  var found = List<Placing>()
  for length in sound.lengths {
    found += placings_as(length, sound.first_beat(length), places, allowed, at)
  }

  found
}

fn placings_as(
  length: Length,
  beat: Beat,
  places: [Place],
  allowed: [Allowance],
  at: Size,
) -> List<Placing> {
  claim every placing: Placing {
    result.has(placing)
      == (placing.length == length
        and placing.head.beat == beat
        and placing.head.from == at
        and is_fair(placing.head, places, allowed)
        and has_fair_tail(placing, places, allowed))
  }

  seats(beat, places, allowed, at).flat_map(head => with_tails(length, head, places, allowed))
}

// Completes a placing whose first beat has its seat.
fn with_tails(length: Length, head: Seat, places: [Place], allowed: [Allowance]) -> List<Placing> {
  claim every placing: Placing {
    result.has(placing)
      == (placing.length == length
        and placing.head == head
        and has_fair_tail(placing, places, allowed))
  }

  if length != :overlong { return [Placing { length, head }] }
  seats(:slight, places, allowed, head.to).map(tail => Placing { length, head, tail })
}

// Every way in which a beat can start at the place `from`, with the pattern's own way first.
fn seats(beat: Beat, places: [Place], allowed: [Allowance], from: Size) -> List<Seat> {
  claim every seat: Seat {
    result.has(seat) == (seat.beat == beat and seat.from == from and is_fair(seat, places, allowed))
  }

  var found = List<Seat>()
  if places.get(from) is some(place) and place.kind.weight == beat.weight {
    found.push(Seat { beat, from, to: from + 1 })
  }

  for allowance in allowed {
    to = reach(allowance, beat, places, from) else continue
    found.push(Seat { beat, from, to, allowance })
  }

  found
}

// Where the allowance takes a beat that starts at the place `from`, if it applies there.
fn reach(allowance: Allowance, beat: Beat, places: [Place], from: Size) -> Size? {
  left = places.size - from
  kind = places.get(from)?.kind
  match (allowance, beat) {
    (:short_for_long, :short | :slight | :short_or_slight) if kind == :either => from + 1
    (:long_for_pair, :long) if kind == :pair_start and left >= 2 => from + 2
    (:long_ending, :short | :short_or_slight) if left == 1 and kind?.weight == :long => from + 1
    (:spare_at_end, :slight | :short_or_slight) if left == 0 => from
    (:spare_at_pause, :slight | :short_or_slight) if places.get(from - 1)?.ending == :pause => from
    else => none
  }
}
