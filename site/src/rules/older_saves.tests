import json
import ./classical { classical }
import ./helpers { accepted_in, accepted_line, prosody_of }
import ./line { Answer, SavedAnswer }
import ./notebook { Notebook, SavedLine, SavedPoem }
import ./sound { Length }

expect is_changed_by_joins_or_khv(
  each("di-l", "dar-d-e", "raN-g", "k-yaa", "do-s-t", "dos-t", "likhvaa", "likhv")
)

expect not is_changed_by_joins_or_khv(
  each("", "dil-e", "dar-d", "yaa-r ab", "likh-vaa", "likh vo", "khvaab", "k-h")
)

test "answers that were saved before a syllable had a second reading stay on their syllables" {
  saved = each(
    accepted_line("khaak ho jaaeNge ham tum ko khabar hone tak", answers: [
      SavedAnswer { at: 4, length: :short },
    ]),
    accepted_line("sub-h hotii hai shaam hotii hai", answers: [
      SavedAnswer { at: 4, length: :short },
    ]),
    accepted_line("ye raNg ab nahiiN hai sadaa kar chale", answers: [
      SavedAnswer { at: 1, length: :long },
    ]),
  )
  var notebook = Notebook(classical(), SavedPoem { lines: [saved] })
  notebook.keep(notebook.poem())
  expect notebook.poems[0].lines == [saved]
}

test "a saved answer that subh is short is dropped, and the line's other answers are kept" {
  (short_subh, short_ho) =
    (SavedAnswer { at: 0, length: :short }, SavedAnswer { at: 3, length: :short })
  lines: List<SavedLine> = [SavedLine { text: "subh ab kyaa ho", answers: [short_subh, short_ho] }]
  expect Notebook(classical(), SavedPoem { lines }).poem().verses[0].line.saved_answers()
    == [short_ho]
}

// With one sound at the end of subh, both lines were in Mutaqārib musamman mahzūf.
test "a saved line that subh takes to another meter is reopened, and not the line that still fits" {
  moved = accepted_line("sitaaroN se aage jahaaN subh bhii haiN")
  still = accepted_line("faqiiraana aa-e sadaa kar chale")
  lines: List<SavedLine> = each([moved, still], [still, moved])
  poem = Notebook(classical(), SavedPoem { lines }).poem()
  expect poem.verses.filter(it => it.is_accepted).map(it => it.line.text) == [still.text]
}

fn still_accepted(texts: [Str], meters: [Meter]) -> List<Text> {
  saved = SavedPoem { lines: texts.map(text => accepted_line(text)) }
  poem = Notebook(Prosody { ..classical(), meters }, saved).poem()
  poem.verses.filter(it => it.is_accepted).map(it => it.line.text)
}

// Each pair could once be accepted together.
test "a saved poem follows its corrected lines to another meter only if they're most of it" {
  (moved, still) = each(
    ("ab ke is dard kii da-vaa raN-g", "aa-khir is dard kii da-vaa kyaa hai"),
    ("ab ke is dar-d kii da-vaa raN-g", "aa-khir is dar-d kii da-vaa kyaa hai"),
    ("ab ke is dard kii da-vaa raN-g", "subh hotii hai shaam hotii hai"),
    (
      "magar likhvā.e koī us ko ḳhat to ham se likhvā.e",
      "har ek baat pe kahte ho tum ki tuu kyaa hai",
    ),
  )
  meters = each(classical().meters, classical().meters.reversed())
  expect still_accepted(each([moved, still], [still, moved]), meters) == [still]
  expect still_accepted([still, moved, moved], meters) == [moved, moved]
}

test "an answer for a joined syllable is saved, and comes back on that syllable" {
  text = "k-ii dar-d is raN-g ko-ii"
  var notebook = Notebook(classical(), SavedPoem { lines: [SavedLine { text }] })
  var poem = notebook.poem()
  for at, length in [Length.short, :long, :long, :overlong, :short] { poem.answer(0, at, length) }
  notebook.keep(poem)
  expect poem.verses[0].line.answers.map(answer => answer.at) == [0, 1, 3, 4]
  expect notebook.poems[0].lines[0].answers.map(answer => answer.at) == [0, 3, 6, 7]
  expect json.decode<Notebook>(json.encode(notebook)).poem() == poem
}

// Opens a line with one answer, from the text that the page saves.
fn opened_with(text: Str, at: Int, length: Length) -> Notebook {
  line = `{"text":"TEXT","answers":[{"at":AT,"length":"LENGTH"}]}`
    .replace("TEXT", text)
    .replace("AT", "{at}")
    .replace("LENGTH", length.name)
  json.decode<Notebook>(`{"meters":[],"allowed":[],"open":0,"poems":[{"lines":[` + line + "]}]}")
}

// Each piece between bars had a position of its own before consonants were joined. A * marks those
// that are now part of a joined syllable.
const words_in_pieces: List<Text> = [
  "hai", "na-|hiiN", "ko-|ii", "aur", "*dar-|*d-|e", "*raN-|*g", "*do.|*s.|*t", "*k-|*ii",
  "*k-|*a|bhii", "*s-|*t-|*rii", "*aa-|*d-|mii", "me|*re-|*N", "*d-|*u|*ni|yaa", "*b-|*duni|yaa",
  "k-|h",
]

type SomeWord = Int where 0 <= it < 15
type FewWords = List<SomeWord> where it.size <= 4

test "an answer that was saved before consonants were joined stays on its syllable" (
  words: FewWords,
) {
  marked = words.map(word => "{words_in_pieces[word]} |").join("")
  text = marked.replace("|", "").replace("*", "")
  var from = 0
  for at, piece in marked.split('|').list() {
    // A consonant by itself was always short, so it was never answered for.
    for length in Length.all.filter(
      _ => piece.char_list().any(c => c is 'a' | 'e' | 'i' | 'o' | 'u')
    ) {
      var notebook = opened_with(text, at, length)
      line = notebook.poem().verses[0].line
      own = line.syllables.find_last_where(it => it.from <= from) else panic("no syllable")
      lengths = line.syllables[own].sound.lengths
      stays = not piece.starts_with("*") and lengths.size > 1 and lengths.has(length)
      expect line.answers == if stays { [Answer { at: own, length }] } else { [] }
      notebook.keep(notebook.poem())
      expect json.decode<Notebook>(json.encode(notebook)).poem().verses[0].line == line
    }

    from += piece.replace("*", "").size
  }
}

// They were all accepted in = = =, and she deleted that. Only the first fitted another meter then.
test "lines that wait for their meter don't take a saved poem by a clipped ye or a spare eN" {
  waiting = List.filled(each(1, 2), each("jaayegaa", "dil jaa-eN"))
  lines = (["hai dil dil"] + waiting).map(text => accepted_line(text))
  meters = prosody_of(["- = =", "= - =", "= ="]).meters
  prosody = Prosody { ..classical(), meters: each(meters, meters.reversed()) }
  var notebook = Notebook(prosody, SavedPoem { lines })
  expect accepted_in(notebook) == [true] + waiting.map(_ => false)
  notebook.change_list(prosody_of(["= = ="]))
  expect accepted_in(notebook).all(it => it)
}

test "lines that only scan by a clipped ye count like any others when the list changes" {
  lines = ["hai dil dil", "jaayegaa", "aayegaa"].map(text => accepted_line(text))
  var notebook = Notebook(prosody_of(["= = ="]), SavedPoem { lines })
  notebook.change_list(prosody_of(["- = =", "= - ="]))
  expect accepted_in(notebook) == [false, true, true]
}
