import ./classical { classical }
import ./notebook { SavedLine }

// A notebook whose open poem has these lines, and is the second of two.
fn notebook_of(texts: [Str]) -> Notebook {
  var notebook = Notebook(classical(), SavedPoem { lines: [SavedLine { text: "another poem" }] })
  notebook.add_poem(SavedPoem { lines: texts.map(text => SavedLine { text }) })
  notebook
}

fn texts_after(change: Change) -> List<List<Text>> {
  var notebook = notebook_of(["one", "two", "three"])
  apply(edit notebook, change)
  notebook.poems.map(poem => poem.lines.map(line => line.text))
}

test "lines that are pasted in the middle of a poem keep their spaces, and push the rest down" {
  expect texts_after(:line(1, :write(" Dil,  hai \r\n\n \ngul\n")))
    == [["another poem"], ["one", " Dil,  hai ", "gul", "three"]]
}

expect texts_after(:line(1, :write("\n \n")))[1] == ["one", "", "three"]
expect texts_after(:line(1, :write("  ")))[1] == ["one", "  ", "three"]
expect texts_after(:line(3, :remove))[1] == ["one", "two", "three"]
expect texts_after(:remove_poem) == [["another poem"]]
expect texts_after(:line(1, :write("a\nb\ntwo\nc")))[1] == ["one", "a", "b", "two", "c", "three"]
