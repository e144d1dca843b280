import ./helpers { prosody_of, sounds_of }

fn asked(line: Str, notations: [Str]) -> Text? {
  question = try next_question(sounds_of(line), prosody_of(notations))
  options = question.options.map(
    option => "{option.length.name} {option.meters.map(it => it.name).join("")}"
  )
  "{question.at}: {options.join(", ")}"
}

test "only the syllable on which the meters differ is asked about" {
  expect asked("? ? ? =", ["= - = =", "= - - ="]) == "2: long A, short B"
}

test "nothing is asked when one meter fits, or none, or both fit either way" {
  expect asked("? ? ? =", ["= - = =", "= - - -"]) is none
  expect asked("? ? ? =", ["= =", "- ="]) is none
  expect asked("? - =", ["x - =", "x / - ="]) is none
}

test "an answer that would only keep a tie is still offered" {
  expect asked("? - =", ["x - =", "= - ="]) == "0: long AB, short A"
}

test "the question that leaves the fewest meters comes first" {
  expect asked("? ? ? =", ["- = = =", "= = - =", "= - = =", "= - - ="]) == "1: long AB, short CD"
}
