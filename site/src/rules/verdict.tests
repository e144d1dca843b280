import ./helpers { prosody_of }
import ./line { Line }
import ./poem { Verse }

// Judges a line that follows some accepted ones. In these, dil is long, na short and hai either.
fn verdict_on(
  text: Str,
  after: [Str] = [],
  notations: [Str] = ["= = =", "- = =", "- = - = ="],
) -> Text {
  verses = after.map(earlier => Verse { line: Line(earlier), is_accepted: true })
    + [Verse { line: Line(text) }]
  match judge(Poem(prosody_of(notations), verses), after.size) {
    :blank => "blank"
    :too_long => "too long"
    :unreadable(at) => "unreadable at {at}"
    :scans(matches, question) =>
      "scans {names(matches.map(it => it.meter))}{if question is none { "" } else { "?" }}"
    :stumbles(against, elsewhere) => "stumbles in {against.meter.name}, fits [{names(elsewhere)}]"
    :unlisted => "unlisted, near [{names(nearest_meters(Line(text).sounds, prosody_of(notations)).map(it => it.meter))}]"
  }
}

fn names(meters: [Meter]) -> Text { meters.map(meter => meter.name).join("") }

expect verdict_on(" , ") == "blank"
expect verdict_on("dil 4 dil") == "unreadable at 1"
expect verdict_on("dil ".repeat(61)) == "too long"

test "a question is asked of a first line, but not once the poem's meter settles it" {
  expect verdict_on("hai dil dil") == "scans AB?"
  expect verdict_on("hai dil dil", after: ["hai gul gul"]) == "scans AB?"
  expect verdict_on("hai dil dil", after: ["na gul gul"]) == "scans B"
}

test "a line stumbles only against its poem's own meter" {
  expect verdict_on("na dil na na dil") == "unlisted, near [CBA]"
  expect verdict_on("dil", notations: []) == "unlisted, near []"
  expect verdict_on("na dil na na dil", after: ["gul gul gul"]) == "stumbles in A, fits []"
  expect verdict_on("na dil dil", after: ["gul gul gul"]) == "stumbles in A, fits [B]"
}

test "while the poem has two meters, a line is laid along the one that takes fewer marks" {
  (first, notations) = ("hai ".repeat(14), ["- = ".repeat(7), "= - ".repeat(6) + "= ="])
  expect verdict_on("dil na", after: [first], notations: [notations[0], notations[1]])
    == "stumbles in B, fits []"
}
