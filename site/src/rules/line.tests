import ./helpers { symbols_of, ways_of }

fn weighed(line: Line) -> Text { symbols_of(line.sounds) }

fn Line.edited(self, text: Str, ways: [Way] = []) -> Line { @rewritten([text], ways: ways)[0] }

test "an answer settles one syllable, and can be changed or taken back" {
  line = Line("dil hai aur kyaa").answered(1, :short)
  expect weighed(line) == "= - * ="
  expect weighed(line.answered(1, :long).answered(2, :overlong)) == "= = + ="
  expect line.answered(1, none) == Line("dil hai aur kyaa")
}

test "an answer can't give a syllable a length that it doesn't have" {
  line = Line("dil hai")
  expect line.answered(0, :short) == line
  expect line.answered(1, :overlong) == line
  expect line.answered(each(-1, 2), :long) == line
}

test "answers follow their syllables through an edit, and go with a syllable that's replaced" {
  line = Line("hai dil se gul ko").answered(0, :short).answered(2, :short).answered(4, :long)
  expect weighed(line.edited("hai dil-bar se gul ko")) == "- = = - = ="
  expect weighed(line.edited("hai dil ne gul ko")) == "- = ? = ="
  expect weighed(line.edited("hai ko")) == "- ="
  expect line.edited("").answers == []
}

test "of two saved answers for one syllable, only the first is kept" {
  (short, long) = (Answer { at: 1, length: :short }, Answer { at: 1, length: :long })
  line = Line("dil hai", answers: [short, long])
  expect line.answers == [short] and weighed(line) == "= -"
}

fn Line.taught(self, ways: Str, as_spelled: [Size] = []) -> Line {
  @reread(Script(@text, ways: ways_of(ways), as_spelled: as_spelled))
}

test "a taught word, and its neighbors, are read as if she'd typed her way" {
  line = Line("aakhir his dil-e-nadan", ways: ways_of("his=is nadan=naa-daaN"))
  expect line.syllables == Line("aakhir is dil-e-naa-daaN").syllables
  expect line.text == "aakhir his dil-e-nadan" and weighed(line) == "= ? = - ? = ="
}

test "her answers on a word go with its way, and the others stay on their syllables" {
  line = Line("ko aashiqui-e hai").answered(0, :short).answered(5, :long).answered(6, :short)
  taught = line.taught("aashiqui=aa-shi-qii")
  expect weighed(taught) == "- = - ? = -"

  // The syllable that she answered for is spelled the same in both ways.
  answered = taught.answered(3, :short)
  expect answered.taught("aashiqui=aa-shi-qii") == answered
  expect weighed(answered.taught("aashiqui=aa-shii-qii")) == "- = = ? = -"
  expect answered.taught("") == line
  expect answered.taught("aashiqui=aa-shi-qii", as_spelled: [3]).answers == line.answers
  expect line.taught("ko=ko").answers == line.answers[1..]
}

test "a neighbor's answer stays for as long as its syllable can have that length" {
  line = Line("aakhir is")
  expect line.answered(1, :short).taught("is=his").answers == []

  moot = line.answered(1, :long).taught("is=his")
  expect moot.answer_at(1) == :long and Line.restored(moot.script, moot.saved_answers()) == moot
  expect moot.edited("ab aakhir is", ways: ways_of("is=his")).answer_at(2) == :long
  expect moot.taught("") == line.answered(1, :long)
}

test "an answer whose doubt an edit settles stays, unless it's on the word that's edited" {
  expect Line("aakhir is").answered(1, :long).edited("aakhir his").answer_at(1) == :long
  expect Line("ai-sii").answered(1, :long).edited("ai-sii-kaa").answers == []
  expect Line("ai-sii").answered(1, :long).edited("kai-sii").answer_at(1) == :long
}

test "answers and choices stay on the words between two corrections, and on their links" {
  ways = ways_of("kam=kaam nadan=naa-daa")
  line = Line("ab dil-e-nadan kam hai tum")
    .taught("kam=kaam nadan=naa-daa", as_spelled: [15])
    .answered(2, :short)
    .answered(4, :short)
  edited = line.edited("kabhii dil-e-nadan kam hai ham", ways: ways)
  expect edited.script.spoken == "kabhii dil-e-naa-daa kam hai ham"
  expect weighed(edited) == "- ? - - = - = ? ="
}

test "a word stays as spelled through an edit before or after it, but not through its own" {
  ways = ways_of("kam=kaam")
  line = Line("kam mere kam hai").taught("kam=kaam", as_spelled: [9])
  expect line.edited("kam tumhaare kam hai", ways: ways).script.spoken == "kaam tumhaare kam hai"
  expect line.edited("mere kam hai", ways: ways).script.spoken == "mere kam hai"
  expect line.edited("kam mere kam, kam", ways: ways).script.spoken == "kaam mere kam, kaam"
  expect line.edited("kam mere hai", ways: ways).script.spoken == "kaam mere hai"
  expect line.edited("kam mere kamal hai", ways: ways).script.as_spelled == []
}

// Each word has a way for each count of syllables. All of those are doubtful, and spelled alike.
type Count = Int where 1 <= it <= 3
data Copy { word: Count, is_as_spelled: Bool, was_as_spelled: Bool, length: Length? }

test "however words gain and lose syllables, each answer stays on its own or is dropped" (
  copies: List<Copy>,
  before: (Count?, Count?, Count?),
  after: (Count?, Count?, Count?),
) {
  words: List<Text> = ["", "ka", "ki", "ko"]
  (was, now) = ([none, before.0, before.1, before.2], [none, after.0, after.1, after.2])
  text = copies.map(it => words[it.word]).join(" ")
  var old_ways = "", new_ways = "", was_spelled = List<Size>(), is_spelled = List<Size>()
  for word in 1..=3 {
    if was[word] is some(count) { old_ways += " {words[word]}={"ko,".repeat(count)}" }
    if now[word] is some(count) { new_ways += " {words[word]}={"ko,".repeat(count)}" }
  }

  var given = List<Answer>(), expected = List<Answer>(), old_end = 0, new_end = 0
  for at, it in copies {
    if it.was_as_spelled { was_spelled.push(at * 3) }
    if it.is_as_spelled { is_spelled.push(at * 3) }
    old_way = if it.was_as_spelled { none } else { was[it.word] }
    new_way = if it.is_as_spelled { none } else { now[it.word] }
    old_end += old_way else 1
    new_end += new_way else 1
    length = it.length else continue
    given.push(Answer { at: old_end - 1, length })
    if old_way == new_way and length != :overlong {
      expected.push(Answer { at: new_end - 1, length })
    }
  }

  line = read_from(Script(text, ways: ways_of(old_ways), as_spelled: was_spelled), given)
  expect line.taught(new_ways, as_spelled: is_spelled).answers == expected
}

test "she's told of an answer on a word that's run into another, but not on one that she changes" {
  line = Line("dil hai ab").answered(1, :short)
  (text, is_told) = each(
    ("dil thai ab", true),
    ("dil haib", true),
    ("dil haiN ab", false),
    ("dil ha ab", false),
    ("dil ab", false),
    ("", false),
  )
  edited = line.edited(text)
  expect edited.answers == [] and line.answers_lost([edited], 0).is_empty() != is_told
}
