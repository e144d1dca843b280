import ./pattern
import ./repair { align }

fn charted(text: Str, notation: Str) -> List<Text> {
  (line, places) = (Line(text), pattern.parse(notation))
  chart(line, places, align(line.sounds, places, Allowance.all).steps).map(foot => {
    "{foot.name}: {foot.tiles.map(drawn).join(" ")}{if foot.is_before_pause { " //" } else { "" }}"
  })
}

fn drawn(tile: Tile) -> Text {
  said = "{tile.text}{symbols(tile.said)}"
  if tile.fault is none { said } else { "{said}({symbols(tile.wanted)})" }
}

fn symbols(weights: [Weight]) -> Text {
  weights.map(it => if it == :long { "=" } else { "-" }).join("")
}

test "feet are named as they're said, and an overlong syllable takes two tiles" {
  expect charted("āḳhir is dard kī davā kyā hai", "x - = = / - = - = / u u =")
    == ["fā‘ilātun: ā= ḳhir- is= dar=", "mafā‘ilun: d- kī= da- vā=", "fa‘lun: kyā= hai="]
}

test "a spare short stays in the foot before it, and isn't counted in its name" {
  expect charted("ba-haar ba-haar", "- = // - =") == ["fa‘al: ba- haa= r- //", "fa‘al: ba- haa= r-"]
}

test "a fault shows what's said and what's wanted" {
  expect charted("dil dil dil na dil", "- = = / - = =")
    == ["fa‘ūlun: dil=(-) dil= dil=", "fa‘ūlun: na- dil= (=)"]
  expect charted("dil dil na dil", "= / - =") == ["fa‘: dil= dil=()", "fa‘al: na- dil="]
}

type Symbol = Int where 0 <= it < 6

test "the tiles show every syllable, every place and every mark, in order" (
  words: List<Symbol>,
  meter: List<Symbol>,
  allowed: List<Allowance>,
) {
  line = Line(words.map(word => ["dil", "na", "hai", "yaar", "aur", "jaa-e"][word]).join(" "))
  notation = meter.first_items(20).map(it => ["=", "-", "x", "uu", "=//", "-/"][it]).join("")
  places = pattern.parse("{notation}=")
  steps = align(line.sounds, places, allowed).steps
  tiles = chart(line, places, steps).flat_map(foot => foot.tiles)

  expect tiles.map(tile => tile.text).join("") == line.syllables.map(it => it.text).join("")
  expect tiles.flat_map(tile => tile.wanted) == weights_of(places)

  // An unfinished line has a tile for each place that it leaves empty.
  expect tiles.filter_map(tile => tile.fault) == steps.flat_map(step => {
    fault = step.fault() else return []
    List.filled(if fault == :unfinished { step.to - step.from } else { 1 }, fault)
  })
}
