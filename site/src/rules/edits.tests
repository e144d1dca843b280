import ./helpers { symbols_in, ways_of }

fn retyped(line: Line, text: Str, ways: [Way] = []) -> Line {
  edited(line, [text], ways: ways).lines[0]
}

test "answers follow their syllables through an edit, and go with a syllable that's replaced" {
  line = Line("hai dil se gul ko").answered(0, :short).answered(2, :short).answered(4, :long)
  expect symbols_in(retyped(line, "hai dil-bar se gul ko")) == "- = = - = ="
  expect symbols_in(retyped(line, "hai dil ne gul ko")) == "- = ? = ="
  expect symbols_in(retyped(line, "hai ko")) == "- ="
  expect retyped(line, "").answers == []
}

test "an answer whose doubt an edit settles stays, unless it's on the word that's edited" {
  expect retyped(Line("aakhir is").answered(1, :long), "aakhir his").answer_at(1) == :long
  expect retyped(Line("ai-sii").answered(1, :long), "ai-sii-kaa").answers == []
  expect retyped(Line("ai-sii").answered(1, :long), "kai-sii").answer_at(1) == :long
}

test "answers and choices stay on the words between two corrections, and on their links" {
  ways = ways_of("kam=kaam nadan=naa-daa")
  line = Line.read_from(Script("ab dil-e-nadan kam hai tum", ways: ways, as_spelled: [15]), [])
    .answered(2, :short)
    .answered(4, :short)
  now = retyped(line, "kabhii dil-e-nadan kam hai ham", ways: ways)
  expect now.script.spoken == "kabhii dil-e-naa-daa kam hai ham"
  expect symbols_in(now) == "- ? - - = - = ? ="
}

test "a word stays as spelled through an edit before or after it, but not through its own" {
  ways = ways_of("kam=kaam")
  line = Line.read_from(Script("kam mere kam hai", ways: ways, as_spelled: [9]), [])
  expect retyped(line, "kam tumhaare kam hai", ways: ways).script.spoken == "kaam tumhaare kam hai"
  expect retyped(line, "mere kam hai", ways: ways).script.spoken == "mere kam hai"
  expect retyped(line, "kam mere kam, kam", ways: ways).script.spoken == "kaam mere kam, kaam"
  expect retyped(line, "kam mere hai", ways: ways).script.spoken == "kaam mere hai"
  expect retyped(line, "kam mere kamal hai", ways: ways).script.as_spelled == []
}

test "she's told of an answer on a word that's run into another, but not on one that she changes" {
  line = Line("dil hai ab").answered(1, :short)
  (text, is_told) = each(
    ("dil thai ab", true),
    ("dil haib", true),
    ("dil haiN ab", false),
    ("dil ha ab", false),
    ("dil ab", false),
    ("", false),
  )
  made = edited(line, [text])
  expect made.lines[0].answers == [] and made.ruled_out.is_empty() != is_told
}
