import ./helpers { symbols_of }

fn weighed(line: Line) -> Text { symbols_of(line.sounds) }

test "an answer settles one syllable, and can be changed or taken back" {
  line = Line("dil hai aur kyaa").answered(1, :short)
  expect weighed(line) == "= - * ="
  expect weighed(line.answered(1, :long).answered(2, :overlong)) == "= = + ="
  expect line.answered(1, none) == Line("dil hai aur kyaa")
}

test "an answer can't give a syllable a length that it doesn't have" {
  line = Line("dil hai")
  expect line.answered(0, :short) == line
  expect line.answered(1, :overlong) == line
  expect line.answered(each(-1, 2), :long) == line
}

test "answers follow their syllables through an edit, and go with a syllable that's replaced" {
  line = Line("hai dil se gul ko").answered(0, :short).answered(2, :short).answered(4, :long)
  expect weighed(line.rewritten("hai dil-bar se gul ko")) == "- = = - = ="
  expect weighed(line.rewritten("hai dil ne gul ko")) == "- = ? = ="
  expect weighed(line.rewritten("hai ko")) == "- ="
  expect line.rewritten("").answers == []
}

test "of two saved answers for one syllable, only the first is kept" {
  (short, long) = (Answer { at: 1, length: :short }, Answer { at: 1, length: :long })
  line = Line("dil hai", answers: [short, long])
  expect line.answers == [short] and weighed(line) == "= -"
}
