import ./classical { classical }
import ./examples { beyond_the_stars }

test "a poem comes back from JSON with its words, answers and accepted lines" {
  var notebook = Notebook(classical(), beyond_the_stars)
  var poem = notebook.poem()
  poem.answer(0, 8, :overlong)
  expect poem.accept(0)
  notebook.keep(poem)
  expect json.decode<Notebook>(json.encode(notebook)).poem() == poem
  expect notebook.prosody() == classical()
}

test "a line that's saved as accepted, but doesn't scan, is opened again" {
  lines: List<SavedLine> = [SavedLine { text: "dil dil", is_accepted: true }]
  expect not Notebook(classical(), SavedPoem { lines }).poem().has_meter()
}

expect Notebook(classical(), SavedPoem {}).poem().verses == [Verse { line: Line("") }]
