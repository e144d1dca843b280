import ./edits { edited }
import ./helpers { symbols_in, ways_of }

test "an answer settles one syllable, and can be changed or taken back" {
  line = Line("dil hai aur kyaa").answered(1, :short)
  expect symbols_in(line) == "= - * ="
  expect symbols_in(line.answered(1, :long).answered(2, :overlong)) == "= = + ="
  expect line.answered(1, none) == Line("dil hai aur kyaa")
}

test "an answer can't give a syllable a length that it doesn't have" {
  line = Line("dil hai")
  expect line.answered(0, :short) == line
  expect line.answered(1, :overlong) == line
  expect line.answered(each(-1, 2), :long) == line
}

test "of two saved answers for one syllable, only the first is kept" {
  (short, long) = (Answer { at: 1, length: :short }, Answer { at: 1, length: :long })
  line = Line("dil hai", answers: [short, long])
  expect line.answers == [short] and symbols_in(line) == "= -"
}

fn Line.taught(self, ways: Str, as_spelled: [Size] = []) -> Line {
  @reread(Script(@text, ways: ways_of(ways), as_spelled: as_spelled))
}

test "a taught word, and its neighbors, are read as if she'd typed her way" {
  line = Line("aakhir his dil-e-nadan", ways: ways_of("his=is nadan=naa-daaN"))
  expect line.syllables == Line("aakhir is dil-e-naa-daaN").syllables
  expect line.text == "aakhir his dil-e-nadan" and symbols_in(line) == "= ? = - ? = ="
}

test "her answers on a word go with its way, and the others stay on their syllables" {
  line = Line("ko aashiqui-e hai").answered(0, :short).answered(5, :long).answered(6, :short)
  taught = line.taught("aashiqui=aa-shi-qii")
  expect symbols_in(taught) == "- = - ? = -"

  // The syllable that she answered for is spelled the same in both ways.
  answered = taught.answered(3, :short)
  expect answered.taught("aashiqui=aa-shi-qii") == answered
  expect symbols_in(answered.taught("aashiqui=aa-shii-qii")) == "- = = ? = -"
  expect answered.taught("") == line
  expect answered.taught("aashiqui=aa-shi-qii", as_spelled: [3]).answers == line.answers
  expect line.taught("ko=ko").answers == line.answers[1..]
}

test "a neighbor's answer stays for as long as its syllable can have that length" {
  line = Line("aakhir is")
  expect line.answered(1, :short).taught("is=his").answers == []

  moot = line.answered(1, :long).taught("is=his")
  expect moot.answer_at(1) == :long and Line.restored(moot.script, moot.saved_answers()) == moot
  expect edited(moot, ["ab aakhir is"], ways: ways_of("is=his")).lines[0].answer_at(2) == :long
  expect moot.taught("") == line.answered(1, :long)
}

// Each word has a way for each count of syllables. All of those are doubtful, and spelled alike.
type Count = Int where 1 <= it <= 3
data Copy { word: Count, is_as_spelled: Bool, was_as_spelled: Bool, length: Length? }

test "however words gain and lose syllables, each answer stays on its own or is dropped" (
  copies: List<Copy>,
  before: (Count?, Count?, Count?),
  after: (Count?, Count?, Count?),
) {
  words: List<Text> = ["", "ka", "ki", "ko"]
  (was, now) = ([none, before.0, before.1, before.2], [none, after.0, after.1, after.2])
  text = copies.map(it => words[it.word]).join(" ")
  var old_ways = "", new_ways = "", was_spelled = List<Size>(), is_spelled = List<Size>()
  for word in 1..=3 {
    if was[word] is some(count) { old_ways += " {words[word]}={"ko,".repeat(count)}" }
    if now[word] is some(count) { new_ways += " {words[word]}={"ko,".repeat(count)}" }
  }

  var given = List<Answer>(), expected = List<Answer>(), old_end = 0, new_end = 0
  for at, it in copies {
    if it.was_as_spelled { was_spelled.push(at * 3) }
    if it.is_as_spelled { is_spelled.push(at * 3) }
    old_way = if it.was_as_spelled { none } else { was[it.word] }
    new_way = if it.is_as_spelled { none } else { now[it.word] }
    old_end += old_way else 1
    new_end += new_way else 1
    length = it.length else continue
    given.push(Answer { at: old_end - 1, length })
    if old_way == new_way and length != :overlong {
      expected.push(Answer { at: new_end - 1, length })
    }
  }

  line = Line.read_from(Script(text, ways: ways_of(old_ways), as_spelled: was_spelled), given)
  expect line.taught(new_ways, as_spelled: is_spelled).answers == expected
}
