import ./helpers { sounds_of }
import ./pattern

// The allowances that the line needs, or none if it doesn't scan.
fn needs(line: Str, notation: Str, allowed: [Allowance] = Allowance.all) -> List<Allowance>? {
  found = try scan(sounds_of(line), pattern.parse(notation), allowed)
  found.flat_map(placing => placing.allowances())
}

expect needs("- = =", "- = =") == some([])
expect needs("? ? ?", "- = =") == some([])
expect needs("+ =", "= / - =") == some([])
expect needs(each("", "- =", "- = = =", "= = =", "- - ="), "- = =") is none

test "each allowance lets its own case scan, and only while it's in force" {
  cases: List<(Str, Str, Allowance)> = [
    ("- - =", "x - =", :short_for_long),
    ("= = =", "= u / u =", :long_for_pair),
    ("- = -", "- = =", :long_ending),
    ("- = +", "- = =", :spare_at_end),
    ("- = = ,", "- = =", :spare_at_end),
    ("- + - =", "- = // - =", :spare_at_pause),
  ]
  for (line, notation, allowance) in cases {
    expect needs(line, notation) == some([allowance])
    expect needs(line, notation, allowed: Allowance.all.filter(it => it != allowance)) is none
  }
}

test "an allowance doesn't reach beyond its own case" {
  expect needs("- - =", "= - =") is none
  expect needs("= = =", "= - - =") is none
  expect needs("- +", "- = =") is none
  expect needs("- = = -", "- = =") is none
  expect needs("- + - =", "- = / - =") is none
}

test "a line that's all doubts is answered quickly" {
  expect needs("?".repeat(49), "x".repeat(48)) is none
}
