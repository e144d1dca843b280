test "a notation gives each place its kind and what follows it" {
  expect parse("x - // = u / u") == [
    Place { kind: :either },
    Place { kind: :short, ending: :pause },
    Place { kind: :long },
    Place { kind: :pair_start, ending: :foot },
    Place { kind: :pair_end },
  ]
}

expect notation_of(parse("2122/1212/uu2")) == "= - = = / - = - = / u u ="
expect parse("=".repeat(48)).size == 48

expect parse("  ") fails Mistake.empty
expect parse("=".repeat(49)) fails Mistake.too_long
expect parse("= s") fails Mistake.unknown_symbol('s')
expect parse(each("= u", "u = u", "u u u =", "u // u")) fails Mistake.lone_u
expect parse(each("/ =", "= /", "= /// =")) fails Mistake.stray_bar

type Symbol = Int where 0 <= it < 5

test "a pattern that's written out reads back the same" (symbols: List<Symbol>) {
  notation = symbols.map(symbol => ["=", "-", "x", "uu", "=/"][symbol]).join("")
  places = parse(notation) catch _ { return }
  expect parse(notation_of(places)) == places
}
