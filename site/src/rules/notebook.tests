import ./classical { classical }
import ./examples { all, beyond_the_stars }
import ./helpers { accepted_in, accepted_line, prosody_of, ways_of }
import ./line { Answer }

test "a poem comes back from JSON with its words, answers and accepted lines" {
  var notebook = Notebook(classical(), beyond_the_stars)
  var poem = notebook.poem()
  poem.answer(0, 8, :overlong)
  expect poem.accept(0)
  notebook.keep(poem)
  expect json.decode<Notebook>(json.encode(notebook)).poem() == poem
  expect notebook.prosody() == classical()
}

expect json.encode(accepted_line("dil"))
  == `{"text":"dil","answers":[],"as_spelled":[],"is_accepted":true}`

test "a line that's saved as accepted, but doesn't scan, is opened again" {
  lines: List<SavedLine> = [accepted_line("dil dil")]
  expect not Notebook(classical(), SavedPoem { lines }).poem().has_meter()
}

expect Notebook(classical(), SavedPoem {}).poem().verses == [Verse { line: Line("") }]

test "every line of the examples can be accepted, but for the one slip" {
  refused = all.flat_map(example => {
    var poem = Notebook(classical(), example).poem(), left = List<Text>()
    for at, line in example.lines {
      if not poem.accept(at) { left.push(line.text) }
    }

    left
  })

  expect refused == ["tu-mhā-re sām-ne ās-māñ aur bhī haiñ"]
}

test "a way moves the saved answers of a poem that isn't open along with their syllables" {
  answers: List<SavedAnswer> = [
    SavedAnswer { at: 3, length: :short },
    SavedAnswer { at: 4, length: :long },
  ]
  var notebook =
    Notebook(classical(), SavedPoem { lines: [SavedLine { text: "aashiqui ka wo", answers }] })
  notebook.add_poem(SavedPoem {})
  notebook.change_ways(ways_of("aashiqui=aa-shi-qii"))
  notebook.open = 0
  line = json.decode<Notebook>(json.encode(notebook)).poem().verses[0].line
  expect line.answers == [Answer { at: 3, length: :long }] and line.syllables[3].text == "ka"
}

test "a line that the list reopened still waits for its meter, unless her way changes it" {
  lines = ["dil dil", "gul gul"].map(text => accepted_line(text))
  var notebook = Notebook(prosody_of(["= ="]), SavedPoem { lines })
  notebook.change_list(prosody_of(["- ="]))
  notebook.change_ways(ways_of("gul=na-gul kam=kaam"))
  notebook.change_list(prosody_of(["- = - =", "= ="]))
  expect accepted_in(notebook) == [true, false]
}

test "lines that wait for their meter don't take the poem when her way reopens the rest" {
  lines = ["na dil", "na gul", "dam dam"].map(text => accepted_line(text))
  var notebook = Notebook(prosody_of(["- =", "= ="]), SavedPoem { lines })
  expect accepted_in(notebook) == [true, true, false]
  notebook.change_ways(ways_of("na=naa"))
  expect accepted_in(notebook) == [false, false, false]
}
