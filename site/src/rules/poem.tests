import ./helpers { prosody_of, ways_of }

// In these lines, dil is long, na is short and hai is either.
fn poem_of(lines: [Str], notations: [Str]) -> Poem {
  Poem(prosody_of(notations), lines.map(text => Verse { line: Line(text) }))
}

fn Poem.names(self) -> Text { @meters().map(meter => meter.name).join("") }

fn Poem.accepted(self) -> List<Bool> { @verses.map(verse => verse.is_accepted) }

test "each accepted line narrows the meter, and a line in another meter is refused" {
  var poem = poem_of(["hai dil", "na dil", "dil dil"], ["= =", "- =", "= = ="])
  expect not poem.has_meter() and poem.names() == "ABC"
  expect poem.accept(0) and poem.names() == "AB"
  expect poem.accept(1) and poem.names() == "B"
  expect not poem.accept(2)
  poem.remove(1)
  expect poem.accept(1) and poem.names() == "A"
}

test "a line is opened again by new words, or by an answer that breaks the meter" {
  var poem = poem_of(["hai dil", "na dil"], ["= =", "- ="])
  expect poem.accept(0) and poem.accept(1)
  poem.answer(0, 0, :short)
  poem.rewrite(1, ["na dil"])
  expect poem.accepted() == [true, true]
  poem.answer(0, 0, :long)
  expect poem.accepted() == [false, true]
  poem.rewrite(1, ["na gul"])
  expect poem.accepted() == [false, false]
}

test "when the list changes, as few lines as possible are opened again" {
  var poem = poem_of(["na dil", "dil dil", "gul gul"], ["x ="])
  expect poem.accept(0) and poem.accept(1) and poem.accept(2)
  expect Poem(poem.prosody, poem.verses) == poem
  expect Poem(prosody_of(["- =", "= ="]), poem.verses).accepted() == [false, true, true]
  expect Poem(Prosody { ..poem.prosody, allowed: [] }, poem.verses).accepted()
    == [false, true, true]
  expect poem.reopened_by(prosody_of(["- =", "= ="])) == 1
  expect Poem(prosody_of([]), poem.verses).accepted() == [false, false, false]
}

test "her way keeps as many lines as one of the poem's own meters can, and never takes it to another" {
  var poem = poem_of(["hai dil", "ko gul", "se gul", "dam dam"], ["- - =", "- =", "= =", "- = ="])
  expect poem.accept(0) and poem.accept(1) and poem.accept(2) and poem.names() == "BC"

  split = poem.retaught(ways_of("hai=na ko=dil se=dil"))
  expect split.accepted() == [false, true, true, false] and split.names() == "C"

  // D would keep two lines, and then all three.
  moved = poem.retaught(ways_of("gul=gul-gul"))
  expect moved.accepted() == [true, false, false, false] and moved.names() == "BC"
  expect not poem.retaught(ways_of("gul=gul-gul dil=dil-dil")).has_meter()
}

test "a line that's typed or added is read her way too" {
  var poem = poem_of(["dil"], ["="]).retaught(ways_of("kam=kaam"))
  poem.rewrite(0, ["kam se"])
  poem.add_empty_line()
  poem.rewrite(1, ["Kam"])
  expect poem.verses.map(verse => verse.line.script.spoken) == ["kaam se", "kaam"]
}

fn Poem.texts(self) -> List<Text> { @verses.map(verse => verse.line.text) }

test "either line stands for its couplet, and a last line with no partner is one by itself" {
  (at, couplet, left): (Size, List<Text>, List<Text>) = each(
    (each(0, 1), ["a", "b"], ["", "d", "e"]),
    (each(2, 3), ["", "d"], ["a", "b", "e"]),
    (4, ["e"], ["a", "b", "", "d"]),
  )
  var poem = poem_of(["a", "b", "", "d", "e"], [])
  expect poem.couplet_at(at).map(verse => verse.line.text) == couplet
  poem.remove_couplet(at)
  expect poem.texts() == left
}

test "a poem whose only couplet is removed has one empty line" {
  var poem = if each(true, false) { poem_of(["a"], []) } else { poem_of(["a", "b"], []) }
  poem.remove_couplet(0)
  expect poem.texts() == [""]
}

test "a couplet replaces only the empty lines at the end, and begins on an odd line" {
  (lines, above): (List<Text>, List<Text>) = each(
    ([""], []),
    (["", " ", "\u{a0}"], []),
    (["a"], ["a", ""]),
    (["a", " ", "", ""], ["a", ""]),
    (["a", "b", ""], ["a", "b"]),
    (["", "b", " ", "", "e"], ["", "b", " ", "", "e", ""]),
    (["a", "b", "* * *"], ["a", "b", "* * *", ""]),
  )
  var poem = poem_of(lines.map(text => text[..]), [])
  poem.add_couplet(poem_of(["y", "z"], []).verses)
  expect poem.texts() == above + ["y", "z"]
}

fn accepted_verses(lines: [Str]) -> List<Verse> {
  lines.map(text => Verse { line: Line(text), is_accepted: true })
}

test "a couplet stays accepted as far as it fits, and never reopens the poem's own line" {
  (own, first, second, accepted): (Text, Text, Text, List<Bool>) = each(
    ("na dil", "na gul", "hai gul", [true, true]),
    ("na dil", "dil dil", "gul gul", [false, false]),
    ("na dil", "dil dil", "hai gul", [false, true]),
    ("na dil", "hai gul", "dil dil", [true, false]),
    // Each of these fits one of the poem's two meters.
    ("hai dil", "na gul", "dil dil", [true, false]),
  )
  var poem = Poem(prosody_of(["= =", "- ="]), accepted_verses([own]))
  poem.add_couplet(accepted_verses([first, second]))
  expect poem.accepted() == [true, false] + accepted
}
