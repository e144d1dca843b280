import ./classical { classical }
import ./examples { all, beyond_the_stars }

test "a poem comes back from JSON with its words, answers and accepted lines" {
  var notebook = Notebook(classical(), beyond_the_stars)
  var poem = notebook.poem()
  poem.answer(0, 8, :overlong)
  expect poem.accept(0)
  notebook.keep(poem)
  expect json.decode<Notebook>(json.encode(notebook)).poem() == poem
  expect notebook.prosody() == classical()
}

test "a line that's saved as accepted, but doesn't scan, is opened again" {
  lines: List<SavedLine> = [SavedLine { text: "dil dil", is_accepted: true }]
  expect not Notebook(classical(), SavedPoem { lines }).poem().has_meter()
}

expect Notebook(classical(), SavedPoem {}).poem().verses == [Verse { line: Line("") }]

test "every line of the examples can be accepted, but for the one slip" {
  refused = all.flat_map(example => {
    var poem = Notebook(classical(), example).poem(), left = List<Text>()
    for at, line in example.lines {
      if not poem.accept(at) { left.push(line.text) }
    }

    left
  })

  expect refused == ["tu-mhā-re sām-ne ās-māñ aur bhī haiñ"]
}

fn accepted_line(text: Str, answers: [Answer] = []) -> SavedLine {
  SavedLine { text, answers, is_accepted: true }
}

test "answers that were saved before a syllable had a second reading stay on their syllables" {
  saved = each(
    accepted_line("khaak ho jaaeNge ham tum ko khabar hone tak", answers: [
      Answer { at: 4, length: :short },
    ]),
    accepted_line("sub-h hotii hai shaam hotii hai", answers: [Answer { at: 4, length: :short }]),
    accepted_line("ye raNg ab nahiiN hai sadaa kar chale", answers: [
      Answer { at: 1, length: :long },
    ]),
  )
  var notebook = Notebook(classical(), SavedPoem { lines: [saved] })
  notebook.keep(notebook.poem())
  expect notebook.poems[0].lines == [saved]
}

test "a saved answer that subh is short is dropped, and the line's other answers are kept" {
  (short_subh, short_ho) = (Answer { at: 0, length: :short }, Answer { at: 3, length: :short })
  lines: List<SavedLine> = [SavedLine { text: "subh ab kyaa ho", answers: [short_subh, short_ho] }]
  expect Notebook(classical(), SavedPoem { lines }).poem().verses[0].line.answers == [short_ho]
}

// With one sound at the end of subh, both lines were in Mutaqārib musamman mahzūf.
test "a saved line that subh takes to another meter is reopened, and not the line that still fits" {
  moved = accepted_line("sitaaroN se aage jahaaN subh bhii haiN")
  still = accepted_line("faqiiraana aa-e sadaa kar chale")
  lines: List<SavedLine> = each([moved, still], [still, moved])
  poem = Notebook(classical(), SavedPoem { lines }).poem()
  expect poem.verses.filter(it => it.is_accepted).map(it => it.line.text) == [still.text]
}
