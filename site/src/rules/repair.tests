import ./helpers { sounds_of }
import ./pattern
import ./scan { scan }

const khafif = "x - = = / - = - = / u u ="

// Each fault, with its syllable and its places.
fn faults(line: Str, notation: Str) -> List<Text> {
  align(sounds_of(line), pattern.parse(notation), Allowance.all).steps.filter_map(step => {
    "{(try step.fault()).name} {step.syllable} {step.from}..{step.to}"
  })
}

expect faults("- - = = - = - = = +", khafif) == []
expect faults("= - = = = = - = - - =", khafif) == ["misfit 4 4..5"]
expect faults("= - = + - = - = - - =", khafif) == ["misfit 3 3..4"]
expect faults("= - = = - = = - = - - =", khafif) == ["extra 6 6..6"]
expect faults("= - = - = - = - - =", khafif) == ["missing 3 3..4"]
expect faults("= - = = -", khafif) == ["unfinished 5 5..11"]
expect faults("= = = = - = - - - - =", khafif) == ["misfit 1 1..2", "misfit 7 7..8"]
expect faults("- + = -", "- = = = -") == ["misfit 1 1..3"]
expect faults("- = = + = =", "- = = / - = =") == ["extra 2 2..2"]
expect faults("", "= =") == ["unfinished 0 0..2"]

test "three marks are shown, and not four that would each be easier to mend" {
  expect faults("+ + + + = +", "- = - = / - - = = / - = - = / u u =")
    == ["misfit 0 0..1", "misfit 3 5..6", "unfinished 6 9..15"]
}

type Symbol = Int where 0 <= it < 5

test "mending just what's pointed at makes any line scan" (
  line: List<Symbol>,
  meter: List<Symbol>,
  allowed: List<Allowance>,
) {
  sounds = sounds_of(line.map(symbol => ["-", "=", "+", "?", ","][symbol]).join(""))
  notation =
    meter[..min(meter.size, 20)].map(symbol => ["=", "-", "x", "uu", "=//"][symbol]).join("")
  places = pattern.parse("{notation}=")
  alignment = align(sounds, places, allowed)
  expect (alignment.cost == 0) == (scan(sounds, places, allowed) is not none)
  expect alignment.steps.filter(step => step.has_syllable()).map(step => step.syllable)
    == List.filled_by(sounds.size, at => at)

  mended = alignment.steps.flat_map(step => {
    if step.fault() is none { return [sounds[step.syllable]] }
    places[step.from..step.to].map(
      place => sounds_of(if place.kind.weight == :long { "=" } else { "-" })[0]
    )
  })

  expect scan(mended, places, allowed) is not none
}
