test "a way that's empty, has a space inside or can't be read is refused" {
  expect way_for("nadan", each("", " \t")) fails Refusal.empty
  expect way_for("nadan", each("naa daaN", "naa\u{a0}daaN", "naa\ndaaN")) fails Refusal.has_space
  expect way_for("nadan", "xyz") fails Refusal.unreadable("xyz")
  expect way_for("nadan", "naa-دل") fails Refusal.unreadable("دل")
  expect way_for("nadan", "--") fails Refusal.unreadable("--")
}

expect way_for("Nadan", " naa-daaN ") == Way { word: "nadan", said: "naa-daaN" }

test "teaching a word again changes its way, and leaves the others" {
  (kam, dil) = (Way { word: "kam", said: "kaam" }, Way { word: "dil", said: "diil" })
  ways = with_taught([], [kam, dil])
  expect with_taught(ways, [kam]) == ways
  expect with_taught(ways, [Way { ..kam, said: "kaaN" }]) == [Way { ..kam, said: "kaaN" }, dil]
  expect ["Kam", "KAM", "kaam", "ka-m"].map(word => way_of(ways, word) else "")
    == ["kaam", "", "", ""]
}

test "words are listed by their letters" {
  ways = ["zara", "'ishq", "nadani", "āh", "na-dan", "DIN", "bar", "nab"].map(word => Way {
    word,
    said: "a",
  })

  expect alphabetical(ways).map(way => way.word)
    == ["āh", "bar", "DIN", "'ishq", "nab", "na-dan", "nadani", "zara"]
}
