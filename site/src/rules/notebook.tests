import ./classical { classical }
import ./examples { all, beyond_the_stars }

test "a poem comes back from JSON with its words, answers and accepted lines" {
  var notebook = Notebook(classical(), beyond_the_stars)
  var poem = notebook.poem()
  poem.answer(0, 8, :overlong)
  expect poem.accept(0)
  notebook.keep(poem)
  expect json.decode<Notebook>(json.encode(notebook)).poem() == poem
  expect notebook.prosody() == classical()
}

test "a line that's saved as accepted, but doesn't scan, is opened again" {
  lines: List<SavedLine> = [SavedLine { text: "dil dil", is_accepted: true }]
  expect not Notebook(classical(), SavedPoem { lines }).poem().has_meter()
}

expect Notebook(classical(), SavedPoem {}).poem().verses == [Verse { line: Line("") }]

test "every line of the examples can be accepted, but for the one slip" {
  refused = all.flat_map(example => {
    var poem = Notebook(classical(), example).poem(), left = List<Text>()
    for at, line in example.lines {
      if not poem.accept(at) { left.push(line.text) }
    }

    left
  })

  expect refused == ["tu-mhā-re sām-ne ās-māñ aur bhī haiñ"]
}
