import ./classical { classical }
import ./helpers { accepted_line, prosody_of, ways_of }
import ./line { Line, SavedAnswer }
import ./notebook { SavedLine }
import ./poem { Verse }
import ./prosody { fits }

// A notebook whose open poem has these lines, and is the second of two.
fn notebook_of(texts: [Str]) -> Notebook {
  var notebook = Notebook(classical(), SavedPoem { lines: [SavedLine { text: "another poem" }] })
  notebook.add_poem(SavedPoem { lines: texts.map(text => SavedLine { text }) })
  notebook
}

fn texts_after(change: Change) -> List<List<Text>> {
  var notebook = notebook_of(["one", "two", "three"])
  apply(edit notebook, change)
  notebook.poems.map(poem => poem.lines.map(line => line.text))
}

test "lines that are pasted in the middle of a poem keep their spaces, and push the rest down" {
  expect texts_after(:line(1, :write(" Dil,  hai \r\n\n \ngul\n", 0)))
    == [["another poem"], ["one", " Dil,  hai ", "gul", "three"]]
}

expect texts_after(:line(1, :write("\n \n", 0)))[1] == ["one", "", "three"]
expect texts_after(:line(1, :write("  ", 0)))[1] == ["one", "  ", "three"]
expect texts_after(:line(3, :remove))[1] == ["one", "two", "three"]
expect texts_after(:remove_poem) == [["another poem"]]
expect texts_after(:line(1, :write("a\nb\ntwo\nc", 0)))[1] == ["one", "a", "b", "two", "c", "three"]

expect texts_after(:move_couplet(1, 0)) == [["another poem", "", "one", "two"], ["three"]]
expect texts_after(:move_couplet(2, 2)) == [["another poem"], ["one", "two"], ["three"]]

test "nothing is moved to its own poem, to or from nowhere, or if it has no words" {
  var notebook = notebook_of(["one", "two", " ", ""])
  before = copy notebook
  (at, to): (Size, Size) = each((0, 1), (0, 3), (4, 0), (2, 0), (3, 2))
  apply(edit notebook, :move_couplet(at, to))
  expect notebook == before
}

fn verses_in(notebook: Notebook, open: Size) -> List<Verse> {
  Notebook { ..notebook, open }.poem().verses
}

fn accepted_poem(texts: [Str]) -> SavedPoem {
  SavedPoem { lines: texts.map(text => accepted_line(text)) }
}

// In each poem, the lines that begin with na are saved as accepted, but are outnumbered.
test "lines that wait for their meter take neither poem, and aren't accepted by being moved" {
  var notebook = Notebook(prosody_of(["= =", "- ="]), accepted_poem(["dam dam", "na dam"]))
  notebook.add_poem(accepted_poem(["dil dil", "gul gul", "kam kam", "na dil", "na gul", "na kam"]))
  notebook.poems[1].lines.push(accepted_line("gul dil"))
  (at, left, arrived): (Size, List<Bool>, List<Bool>) = each(
    (0, [true, false, false, false, true], [true, false, true, true]),
    (4, [true, true, true, false, true], [true, false, false, false]),
  )
  apply(edit notebook, :move_couplet(at, 0))
  expect verses_in(notebook, 1).map(verse => verse.is_accepted) == left
  expect verses_in(notebook, 0).map(verse => verse.is_accepted) == arrived
}

// With kam taught as ka, these are in one, the other, both or neither of two meters.
table Sort | text: Str {
  empty    | ""
  spaces   | "  "
  long     | "dil dil"
  short    | "na gul"
  either   | "hai dil"
  taught   | "kam gul"
  neither  | "xyz"
}

data Drawn { sort: Sort, is_accepted: Bool, is_answered: Bool, is_as_spelled: Bool }
type DrawnPoem = List<Drawn> where it.size <= 7

fn saved_poem(title: Str, drawn: [Drawn]) -> SavedPoem {
  lines = drawn.map(line => SavedLine {
    text: line.sort.text,
    answers: if line.is_answered { [SavedAnswer { at: 0, length: :short }] } else { [] },
    as_spelled: if line.is_as_spelled { [0] } else { [] },
    is_accepted_or_waiting: line.is_accepted,
  })

  SavedPoem { title, note: "About {title}", lines }
}

// README.md's rules for moving a couplet, a line at a time, on the poems as she sees them.
fn moved_plainly(notebook: Notebook, at: Size, to: Size) -> List<List<Verse>> {
  var poems = List.filled_by(notebook.poems.size, index => verses_in(notebook, index))
  var couplet = List<Verse>(), left = List<Verse>()
  for index, verse in poems[notebook.open] {
    if index / 2 == at / 2 { couplet.push(verse) } else { left.push(verse) }
  }

  if couplet.all(verse => verse.line.text.is_blank()) { return poems }
  empty = verses_in(Notebook { ..notebook, poems: [SavedPoem {}], open: 0 }, 0)[0]
  poems[notebook.open] = if left.is_empty() { [empty] } else { left }
  if to == poems.size { poems.push([]) }

  edit other = poems[to]
  while other.last() is some(last) and last.line.text.is_blank() { _ = other.pop() }
  if (other.size + 1) % 2 == 0 { other.push(empty) }
  prosody = notebook.prosody()
  for verse in couplet {
    accepted = (other + [verse]).filter(it => it.is_accepted)
    has_meter =
      prosody.meters.any(meter => accepted.all(it => fits(it.line.sounds, meter, prosody.allowed)))
    other.push(Verse { ..verse, is_accepted: verse.is_accepted and has_meter })
  }

  poems
}

test "any move leaves every poem as a plain model does" (
  first: DrawnPoem,
  open: DrawnPoem,
  last: DrawnPoem,
) {
  before = Notebook {
    ..Notebook(prosody_of(["= =", "- ="]), SavedPoem {}),
    ways: ways_of("kam=ka"),
    poems: [saved_poem("First", first), saved_poem("Open", open), saved_poem("Last", last)],
    open: 1,
  }

  for at in 0..open.size {
    for to in [0, 2, 3] {
      var after = copy before
      apply(edit after, :move_couplet(at, to))
      expect List.filled_by(after.poems.size, index => verses_in(after, index))
        == moved_plainly(before, at, to)
      expect after.open == 1 and after.ways == before.ways
      for index, poem in after.poems {
        was = before.poems.get(index) else SavedPoem {}
        expect poem
          == if index == 1 or index == to { SavedPoem { ..was, lines: poem.lines } } else { was }
      }
    }
  }
}

// Each ends in a syllable that's spelled like no other, and that what follows can make doubtful.
const answered_words: List<Text> = ["aakhir", "hai", "raNg", "yaar", "tujhe", "aur"]

table Gap   | text: Str {
  space     | " "
  comma     | ", "
  link      | "-e "
  vowel     | " is "
  consonant | " s "
}

// Her answer on a word, and what follows that word before and after an edit.
data Spot { length: Length, before: Gap, after: Gap }
type Spots = List<Spot> where 1 <= it.size <= 6

fn answers_in(verses: [Verse]) -> List<(Text, Length)> {
  verses.flat_map(verse => {
    verse.line.answers.map(answer => (verse.line.syllables[answer.at].text, answer.length))
  })
}

// She changes all the gaps at once, or else breaks the line at one of them.
test "whatever she changes round a word, its answer stays if its syllable can have that length" (
  spots: Spots,
) {
  before = List.filled_by(spots.size, at => answered_words[at] + spots[at].before.text)
  after = List.filled_by(spots.size, at => answered_words[at] + spots[at].after.text)
  var answered = notebook_of([before.join("")])
  for at, spot in spots {
    last = Line(before[..at].join("") + answered_words[at]).syllables.size - 1
    apply(edit answered, :line(0, :answer(last, spot.length)))
  }

  broken = List.filled_by(spots.size, at => before[..at] + ["{after[at]}\ngul "] + before[at + 1..])
  for pieces in [after] + broken {
    var notebook = copy answered
    ruled_out = apply(edit notebook, :line(0, :write(pieces.join(""), 0)))
    verses = notebook.poem().verses
    syllables = verses.flat_map(verse => verse.line.syllables)
    given = answers_in(answered.poem().verses)
    kept = given.filter(((text, length)) => {
      syllables.any(it => it.text == text and it.sound.lengths.has(length))
    })

    expect answers_in(verses) == kept

    // She's told of just the rest.
    line = answered.poem().verses[0].line
    expect ruled_out.map(it => (line.syllables[it.at].text, it.length))
      == given.filter(it => not kept.has(it))
  }
}

type Copies = List<Length?> where it.size <= 5

// Each word is hai, with an answer of its own or none. She replaces a run of them with other words.
test "among copies of a word, each answer stays on its own, wherever she types" (
  left: Copies,
  right: Copies,
) {
  (deleted, typed): (List<Length?>, Text) = each(
    ([some(:long)], ""),
    ([none, some(:short)], ""),
    ([], "hai "),
    ([], "hai hai "),
    ([], "\ngul "),
    ([], "gul\ngul\nab hai "),
  )
  var notebook = notebook_of(["hai ".repeat(left.size + deleted.size + right.size) + "dil"])
  for at, length in left + deleted + right { apply(edit notebook, :line(0, :answer(at, length))) }

  tail = "hai ".repeat(right.size) + "dil"
  apply(edit notebook, :line(0, :write("hai ".repeat(left.size) + typed + tail, tail.size)))
  answers = notebook.poem().verses.flat_map(verse => {
    List.filled_by(verse.line.syllables.size, at => verse.line.answer_at(at))
  })

  fresh: List<Length?> = typed.words().list().map(_ => none)
  given = (left + fresh + right).map(length => if length == :overlong { none } else { length })
  expect answers == given + [none]
}
