// Puts what was found into the words of someone who's about to say the line aloud.
import ./chart { home, weights_of }
import ./feet { foot_at }
import ./line { Answer, Line }
import ./notebook { Notebook }
import ./pattern { Place, Weight }
import ./repair { Step, marks_in }
import ./scansion { Placing }
import ./sound { Length }
import ./syllable { Syllable }

pub fn in_words(weights: [Weight]) -> Text { weights.map(weight => weight.name).join(" + ") }

// What it is to give a doubtful syllable this length.
pub fn manner(syllable: Syllable, length: Length) -> Text {
  is_fullest = syllable.sound.lengths.first() == length
  if syllable.doubt == :grafting {
    return if is_fullest { "Kept apart" } else { "Run on" }
  }

  match length {
    :overlong => "In full"
    :long => if is_fullest { "Held" } else { "In one beat" }
    :short => "Clipped"
  }
}

// Quotes a syllable, along with its word if there's more to that.
pub fn named(line: Line, at: Size) -> Text {
  syllables = line.syllables
  first = syllables[..at].find_last_where(it => it.ends_word).map(before => before + 1) else 0
  last = at + (syllables[at..].find_where(it => it.ends_word) else 0)
  if first == last { return "“{syllables[at].text}”" }
  end = syllables[last].from + syllables[last].text.size
  "“{syllables[at].text}” in “{line.script.spoken[syllables[first].from..end]}”"
}

// A heading, and what there is to say under it.
pub data Remark { topic: Text, text: Text }

// One remark for each place where the line and the pattern part ways.
pub fn differences(line: Line, places: [Place], steps: [Step]) -> List<Remark> {
  claim result.size == marks_in(steps)

  steps.filter_map(step => {
    fault = try step.fault()
    at = step.syllable
    wanted = in_words(weights_of(places[step.from..step.to]))
    text = match fault {
      :misfit => "{named(line, at)} is {as_said(line, at)}, where the pattern has {wanted}."
      :extra => "{named(line, at)} is one syllable more than the pattern has room for."
      :missing => "The pattern has another {wanted} syllable before {named(line, at)}."
      :unfinished => "The pattern goes on with {wanted}."
    }

    Remark { topic: "Foot {foot_at(places, home(step.from, step.to)) + 1}", text }
  })
}

fn as_said(line: Line, at: Size) -> Text {
  lengths = line.sounds[at].lengths.map(length => length.label).join(" or ")
  if line.answer_at(at) is none { lengths } else { "{lengths} as you say it" }
}

// What a line that scans relies on: the syllables that aren't said in full, and the allowances.
pub fn conditions(line: Line, placings: [Placing]) -> List<Remark> {
  var relied_on = Map<Text, List<Text>>()
  for at, placing in placings {
    syllable = line.syllables[at]
    if syllable.sound.lengths.first() == placing.length { continue }
    relied_on.get_or_insert(manner(syllable, placing.length), []).push(named(line, at))
  }

  for at, placing in placings {
    for allowance in placing.allowances() {
      relied_on.get_or_insert("Allowance: {allowance.title.lower_ascii()}", [])
        .push(named(line, at))
    }
  }

  relied_on.map((topic, syllables) => Remark { topic, text: syllables.join(", ") })
}

// What she has said about the line so far, in the line's order.
pub fn answers_given(line: Line) -> Text {
  said = line.answers.sorted_by(answer => answer.at).map(answer => {
    "{named(line, answer.at)} {manner(line.syllables[answer.at], answer.length).lower_ascii()}"
  })

  said.join(", ")
}

// What she's told of the answers on this line that an edit has ruled out, if there are any.
pub fn loss_notice(line: Line, lost: [Answer]) -> Text? {
  claim (result is none) == lost.is_empty()

  if lost.is_empty() { return none }
  names = lost.sorted_by(answer => answer.at).map(answer => named(line, answer.at)).join(" and ")
  if lost.size == 1 {
    "That edit rules out your answer on {names}, so it’s dropped."
  } else {
    "That edit rules out your answers on {names}, so they’re dropped."
  }
}

// The lines that a change to the list or to her ways has reopened, if any, as in "2 lines in
// “Dil”".
pub fn lines_reopened(before: Notebook, after: Notebook) -> Text? {
  if not after.is_reread_since(before) { return none }
  counts = after.reopened_since(before)
  var names = List<Text>()
  for index, poem in after.poems {
    if counts[index] > 0 { names.push("“{poem.short_heading()}”") }
  }

  if names.size > 3 {
    names = names[..3] + [(names.size - 3).with_noun("more poem", "more poems")]
  }

  last = try names.pop()
  poems = if names.is_empty() { last } else { "{names.join(", ")} and {last}" }
  "{counts.sum().with_noun("line", "lines")} in {poems}"
}
