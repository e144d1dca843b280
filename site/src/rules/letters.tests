expect is_letter_at(each("a", "Z", "ā", "ḳ", "د", "द", "7"), 0)
expect not is_letter_at(each("", " ", "-", ",", "'", "’", "ʿ", "ʾ", "\u{304}"), 0)

// The second byte of ā starts no character.
expect [-1, 0, 1, 2, 3, 4].map(at => is_letter_at("ā-e", at))
  == [false, true, false, false, true, false]
