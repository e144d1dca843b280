// Why a pattern that's written out is read back as it was.
part of pattern

// The places that are read once the rest of a notation follows these. It knows only the symbols
// that `notation_of` writes.
spec fn read_on(places: [Place], rest: [u8]) -> [Place]? {
  decreases rest.size

  symbol = rest.first() else return places
  read_on(try read_symbol(places, symbol), rest[1..])
}

spec fn read_symbol(places: [Place], symbol: u8) -> [Place]? {
  if symbol == ' ' { return places }
  if symbol == '/' {
    last = try places.last()
    if last.ending == :pause or last.ending == :foot and last.kind == :pair_start { return none }
    ending: Ending = if last.ending == :open { :foot } else { :pause }
    return places.with_item_at(places.size - 1, Place { kind: last.kind, ending })
  }

  if places.size >= max_places { return none }
  if places.last() is some(last) and last.kind == :pair_start {
    return if symbol == 'u' { some(places + [Place { kind: :pair_end }]) } else { none }
  }

  match symbol {
    '=' => places + [Place { kind: :long }]
    '-' => places + [Place { kind: :short }]
    'x' => places + [Place { kind: :either }]
    'u' => places + [Place { kind: :pair_start }]
    else => none
  }
}

spec fn written(places: [Place]) -> [u8] {
  places.map(place => "{place.kind.symbol}{place.ending.symbol}").join(" ")
}

proof fn a_notation_reads_back(places: [Place]) {
  require is_start_of_pattern(places)
  claim read_on([], written(places)) == some(places)

  a_start_reads_back(places, [])
}

proof fn a_start_reads_back(places: [Place], rest: [u8]) {
  require is_start_of_pattern(places)
  decreases places.size
  claim read_on([], written(places) + rest) == read_on(places, rest)

  if places.last() is some(last) {
    earlier = places[..places.size - 1]
    own = "{last.kind.symbol}{last.ending.symbol}" + rest
    a_place_reads_back(earlier, last, rest)
    if not earlier.is_empty() {
      a_start_reads_back(earlier, " " + own)
      prove written(places) + rest == written(earlier) + (" " + own)
    }
  }
}

proof fn a_place_reads_back(earlier: [Place], place: Place, rest: [u8]) {
  require is_start_of_pattern(earlier + [place])
  claim read_on(earlier, "{place.kind.symbol}{place.ending.symbol}" + rest)
    == read_on(earlier + [place], rest)

  open = earlier + [Place { kind: place.kind }]
  foot = earlier + [Place { kind: place.kind, ending: :foot }]
  prove read_on(earlier, "{place.kind.symbol}{place.ending.symbol}" + rest)
    == read_on(open, place.ending.symbol + rest)

  prove if place.ending == :pause {
    read_on(foot, "/" + rest) == read_on(earlier + [place], rest)
  }
}
