fn texts_in(line: Str) -> List<Text> { typed_words(line).map(word => word.text) }

test "spaces, punctuation and links part words" {
  expect texts_in("dil-e-nadan, tujhe?hua") == ["dil", "nadan", "tujhe", "hua"]
  expect texts_in("gul o bulbul sang-o khisht jaa.e kaar-O-baar")
    == ["gul", "bulbul", "sang", "khisht", "jaa", "kaar", "baar"]
  expect texts_in(each("", " - ", "e", "-e-", "''", "?")) == []
}

test "an e or o parts words only where she has set it off" {
  expect distinct_words("gul-o-bulbul o-jhal jaa-e-gaa jaaegaa").map(word => word.text)
    == ["gul", "bulbul", "o-jhal", "jaa", "gaa", "jaaegaa"]
}

test "a word keeps the hyphens, dots and ains inside it, but not the quotes round it" {
  expect texts_in("na-dan ma.alūm she'r o-jhal jaae 'ishq sham' jaa.n")
    == ["na-dan", "ma.alūm", "she'r", "o-jhal", "jaae", "'ishq", "sham'", "jaa.n"]
  expect texts_in("'nadan' “nadan” -nadan. ‘Ghaalib’-e-khasta 'dil-e' 'o-jhal'")
    == ["nadan", "nadan", "nadan", "Ghaalib", "khasta", "dil", "o-jhal"]
}

test "only the case of the first letter is ignored" {
  expect ["Nadan", "'Ishq", "ʿIshq", "Āh", "ANdhe", "AN", "NaDan", "NADAN", "nADAN", "42"].map(
    headword
  ) == ["nadan", "'ishq", "ʿishq", "āh", "aNdhe", "aN", "naDan", "NADAN", "NADAN", "42"]
}

test "the words of any text are cut from it, in order" (line: Text) {
  var done = 0
  for word in typed_words(line) {
    expect done <= word.from < word.to() and line[word.from..word.to()] == word.text
    done = word.to()
  }
}

expect distinct_words("Dil hai dil-e gul hai").map(word => word.text) == ["Dil", "hai", "gul"]
