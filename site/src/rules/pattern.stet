// A pattern is the row of long and short places that a meter asks a line to fill.

part proofs/pattern

// The longest meters in use have about thirty places.
pub const max_places = 48

pub type Weight = short | long

// `either` is a long place that an allowance lets a short syllable fill. `pair_start` and
// `pair_end` are two short places that an allowance lets one long syllable fill together.
pub table Kind | weight: Weight | symbol: Str {
  long         | :long          | "="
  short        | :short         | "-"
  either       | :long          | "x"
  pair_start   | :short         | "u"
  pair_end     | :short         | "u"
}

// What comes after a place: nothing, the end of its foot, or a pause in the line.
pub table Ending | symbol: Str {
  open           | ""
  foot           | " /"
  pause          | " //"
}

pub data Place { kind: Kind, ending: Ending = :open }

// A u comes in twos, with no pause between them, and no bar follows the last place.
pub spec fn is_pattern(places: [Place]) -> Bool {
  last = places.last() else return false
  is_start_of_pattern(places) and last.kind != :pair_start and last.ending == :open
}

spec fn is_start_of_pattern(places: [Place]) -> Bool {
  places.size <= 48 and every at, place in places {
    (place.kind == :pair_end) == (at > 0 and places[at - 1].kind == :pair_start)
      and (place.kind != :pair_start or place.ending != :pause)
  }
}

pub spec fn spells(notation: [u8], places: [Place]) -> Bool {
  is_pattern(places) and read_on([], notation) == some(places)
}

pub type Mistake = empty | too_long | unknown_symbol(Char) | lone_u | stray_bar

pub fn Mistake.advice(self) -> Text {
  match self {
    :empty => "Give the pattern at least one long or short place."
    :too_long => "A pattern can have at most {max_places} places."
    :unknown_symbol(symbol) => "“{symbol}” isn't one of the symbols. Use = - x u and /."
    :lone_u => "Write u in twos, for two shorts that one long may replace."
    :stray_bar => "Put / between two feet, and // at a pause."
  }
}

// Reads a notation such as `x - = = / - = - = / u u =`. Many poets count a long as 2 and a short
// as 1, so those are read too.
pub fn parse(notation: Str) -> List<Place> fails Mistake {
  claim if succeeds { is_pattern(result) }
  claim every meant: List<Place> {
    if spells(notation, meant) { succeeds and result == meant }
  }

  var places = List<Place>()
  for symbol in notation.chars {
    invariant is_start_of_pattern(places)
    invariant if read_on([], notation) is not none {
      read_on(places, _rest) == read_on([], notation)
    }

    if symbol.is_space() { continue }
    if symbol == '/' { add_bar(edit places) } else { add_place(edit places, symbol) }
  }

  last = places.last() else fail Mistake.empty
  if last.kind == :pair_start { fail Mistake.lone_u }
  if last.ending != :open { fail Mistake.stray_bar }
  places
}

fn add_bar(edit places: List<Place>) {
  if places.is_empty() { fail Mistake.stray_bar }
  edit last = places[places.size - 1]
  last.ending = match last.ending {
    :open => :foot
    :foot if last.kind != :pair_start => :pause
    :foot => fail Mistake.lone_u
    :pause => fail Mistake.stray_bar
  }
}

fn add_place(edit places: List<Place>, symbol: Char) {
  is_in_pair = places.last() is some(last) and last.kind == :pair_start
  kind: Kind = match symbol.lower_ascii() {
    '=' | '2' => :long
    '-' | '1' => :short
    'x' => :either
    'u' => if is_in_pair { :pair_end } else { :pair_start }
    else => fail Mistake.unknown_symbol(symbol)
  }

  if is_in_pair and kind != :pair_end { fail Mistake.lone_u }
  if places.size == max_places { fail Mistake.too_long }
  places.push(Place { kind })
}

pub fn notation_of(places: [Place]) -> Text {
  claim if is_pattern(places) { spells(result, places) }

  proof if is_pattern(places) { a_notation_reads_back(places) }
  places.map(place => "{place.kind.symbol}{place.ending.symbol}").join(" ")
}
