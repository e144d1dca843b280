import ./helpers { prosody_of, sounds_of }
import ./repair { align }
import ./scan { scan }

fn listed(prosody: Prosody) -> List<Text> {
  prosody.meters.map(meter => "{meter.name} {pattern.notation_of(meter.places)}")
}

fn saved(draft: Draft) -> List<Text> { listed(draft.applied_to(prosody_of(["= =", "- ="]))) }

expect saved(Draft { name: " Mine ", notation: "212" }) == ["Mine = - =", "A = =", "B - ="]
expect saved(Draft { replaces: "B", name: "b", notation: "- =" }) == ["A = =", "b - ="]
expect saved(Draft { name: " ", notation: "=" }) fails Problem.no_name
expect saved(Draft { replaces: "B", name: "a", notation: "=" }) fails Problem.name_taken
expect saved(Draft { name: "Mine", notation: "22" }) fails Problem.same_as("A")
expect saved(Draft { name: "Mine" }) fails Problem.notation(:empty)

test "restoring undoes edits and deletions, and keeps her own meters" {
  restored = with_restored(prosody_of(["= = =", "- =", "=", "x"]), prosody_of(["= =", "x"]).meters)
  expect listed(restored) == ["C =", "A = =", "B x"]
}

fn nearest_to(sounds: [Sound], allowed: [Allowance]) -> Comparison {
  meter = prosody_of(["x = = // - = u / u ="]).meters[0]
  Comparison { meter, alignment: align(sounds, meter.places, allowed) }
}

test "a line's own rhythm follows the nearest meter where it can" {
  sounds = sounds_of("= - = ? = - - +")
  expect rhythm_of(sounds, nearest_to(sounds, Allowance.all), Allowance.all)
    == "= - = / - = - / - ="
  expect rhythm_of(sounds, none, []) == "= - = = = - - = -"
}

type Symbol = Int where 0 <= it < 5

test "any line scans in its own rhythm" (line: List<Symbol>, allowed: List<Allowance>) {
  sounds = sounds_of(
    line[..min(line.size, 20)].map(symbol => ["-", "=", "+", "?", ","][symbol]).join("") + "+"
  )
  places = pattern.parse(rhythm_of(sounds, nearest_to(sounds, allowed), allowed))
  expect scan(sounds, places, allowed) is not none
}
