// A line as the poet typed it, with what she has said about how it's spoken.
import ./edits { Untouched, carried_to, untouched_words }
import ./script { Origin, Script }
import ./sound { Length, Sound }
import ./syllable { Syllable, have_own_numbers, hold_every_letter, syllables_of }
import ./ways { Way }
import ./words { typed_words }

// She says the syllable at this position with this length.
pub data Answer { at: Int, length: Length }

// An answer as it's saved, where `at` is its syllable's number. It's moot if a change to the next
// word has left the syllable with no other length.
pub data SavedAnswer { at: Int, length: Length, is_moot: Bool = false }

pub type Line {
  pub readonly text: Text,
  pub readonly script: Script,
  pub readonly syllables: List<Syllable>,
  pub readonly answers: List<Answer>,
  pub readonly sounds: List<Sound>,
}
  // What's scanned is the whole of her text, as if she'd typed her ways in it, and an answer can
  // only choose among a syllable's own lengths.
  claim @script.text == @text
  claim @syllables == syllables_of(@script.spoken) and @sounds.size == @syllables.size
  claim hold_every_letter(@syllables, @script.spoken) and have_own_numbers(@syllables)
  claim every at in 0..@sounds.size { is_within(@sounds[at], @syllables[at].sound) }
  // Her answers are followed, and they touch no other syllable.
  claim agree(@answers) and every answer in @answers { is_open_to(answer, @syllables) }
  claim follows(@sounds, @answers, @syllables)

spec fn is_within(said: Sound, spelled: Sound) -> Bool {
  said.when_short == spelled.when_short
    and every length in said.lengths { spelled.lengths.has(length) }
}

// A syllable that she has answered for has just that length, and any other has all of its own.
spec fn follows(sounds: [Sound], answers: [Answer], syllables: [Syllable]) -> Bool {
  sounds.size == syllables.size and every at in 0..sounds.size {
    (every answer in answers {
      if answer.at == at { sounds[at].lengths == [answer.length] }
    }) and (sounds[at] == syllables[at].sound or any answer in answers { answer.at == at })
  }
}

// No syllable is given two lengths.
spec fn agree(answers: [Answer]) -> Bool {
  every one in answers {
    every other in answers {
      if one.at == other.at { one.length == other.length }
    }
  }
}

pub fn Line.new(text: Str, ways: [Way] = [], answers: [Answer] = []) -> Line {
  claim result.text == text and result.script.follows(ways)

  read_from(Script(text, ways: ways), answers)
}

// Answers that the spelling rules out are dropped, and so is one that contradicts an earlier.
fn read_from(script: Script, answers: [Answer]) -> Line {
  claim result.script == script
  claim if answers.is_empty() {
    result.sounds == result.syllables.map(syllable => syllable.sound)
  }

  claim every answer in result.answers { answers.has(answer) }
  claim if agree(answers) {
    result.answers == answers.filter(answer => is_open_to(answer, result.syllables))
  }

  // So a line is known by its script and its answers.
  claim every line: Line {
    if line.script == script and line.answers == answers { result == line }
  }

  syllables = syllables_of(script.spoken)
  kept = usable(answers, syllables)
  Line { text: script.text, script, syllables, answers: kept, sounds: as_answered(syllables, kept) }
}

pub fn Line.saved_answers(self) -> List<SavedAnswer> {
  @answers.map(answer => numbered(answer, @syllables))
}

fn numbered(answer: Answer, syllables: [Syllable]) -> SavedAnswer {
  syllable = syllables[answer.at]
  SavedAnswer { at: syllable.number, length: answer.length, is_moot: not syllable.is_doubtful() }
}

pub fn Line.restored(script: Script, saved: [SavedAnswer]) -> Line {
  claim result.script == script

  // An answer is only ever put on the syllable that has its number.
  claim every answer in result.answers {
    any given in saved {
      given.at == result.syllables[answer.at].number and given.length == answer.length
    }
  }

  // So a line is known by its script and its saved answers.
  claim every line: Line {
    if line.script == script and line.saved_answers() == saved { result == line }
  }

  syllables = syllables_of(script.spoken)
  kept = usable(placed(saved, syllables), syllables)
  Line { text: script.text, script, syllables, answers: kept, sounds: as_answered(syllables, kept) }
}

fn placed(saved: [SavedAnswer], syllables: [Syllable]) -> List<Answer> {
  proved require have_own_numbers(syllables)
  claim every answer in result {
    0 <= answer.at < syllables.size and saved.has(numbered(answer, syllables))
  }

  claim every answers: List<Answer> {
    if answers.size == saved.size and every index, answer in answers {
      0 <= answer.at < syllables.size and saved[index] == numbered(answer, syllables)
    } {
      result == answers
    }
  }

  saved.filter_map(given => {
    at = try syllables.find_where(it => it.number == given.at)
    if syllables[at].is_doubtful() == given.is_moot { return none }
    Answer { at, length: given.length }
  })
}

fn usable(answers: [Answer], syllables: [Syllable]) -> List<Answer> {
  claim agree(result)
  claim every answer in result { answers.has(answer) and is_open_to(answer, syllables) }
  claim if agree(answers) {
    result == answers.filter(answer => is_open_to(answer, syllables))
  }

  open = answers.filter(answer => is_open_to(answer, syllables))
  open.filter(answer => answer_in(open, answer.at) == answer.length)
}

fn as_answered(syllables: [Syllable], answers: [Answer]) -> List<Sound> {
  proved require agree(answers) and every answer in answers { is_open_to(answer, syllables) }
  claim follows(result, answers, syllables)
  claim every at in 0..result.size { is_within(result[at], syllables[at].sound) }
  claim if answers.is_empty() { result == syllables.map(syllable => syllable.sound) }

  List.filled_by(syllables.size, at => narrowed(syllables[at].sound, answer_in(answers, at)))
}

fn is_open_to(answer: Answer, syllables: [Syllable]) -> Bool {
  syllable = syllables.get(answer.at) else return false
  syllable.sound.lengths.has(answer.length)
}

fn narrowed(sound: Sound, answer: Length?) -> Sound {
  chosen = answer else return sound
  Sound { ..sound, lengths: [chosen] }
}

fn answer_in(answers: [Answer], at: Int) -> Length? {
  claim if result is some(length) {
    answers.has(Answer { at, length })
  } else {
    every answer in answers { answer.at != at }
  }

  answers.first_where(it => it.at == at)?.length
}

pub fn Line.answer_at(self, at: Int) -> Length? {
  claim if @syllables.get(at) is some(syllable) {
    @sounds[at]
      == if result is some(length) {
        Sound { ..syllable.sound, lengths: [length] }
      } else {
        syllable.sound
      }
  }

  answer_in(@answers, at)
}

// With no length, the syllable is left open again.
pub fn Line.answered(self, at: Int, length: Length?) -> Line {
  claim result.text == @text and result.script == @script and result.syllables == @syllables

  // Any length of a doubtful syllable can be chosen, and then it's the only one.
  claim if length is some(chosen)
      and @syllables.get(at) is some(syllable)
      and syllable.sound.lengths.size > 1
      and syllable.sound.lengths.has(chosen) {
    result.answers.has(Answer { at, length: chosen })
      and result.sounds[at] == Sound { ..syllable.sound, lengths: [chosen] }
  }

  claim if length is none and @syllables.get(at) is some(syllable) {
    result.answer_at(at) is none and result.sounds[at] == syllable.sound
  }

  // Nothing changes for any other syllable.
  claim every answer: Answer {
    if answer.at != at { result.answers.has(answer) == @answers.has(answer) }
  }

  claim every other in 0..@sounds.size {
    if other != at { result.sounds[other] == @sounds[other] }
  }

  is_doubtful = @syllables.get(at) is some(syllable) and syllable.is_doubtful()
  line = read_from(@script, with_answer(@answers, at, if is_doubtful { length } else { none }))
  prove every other in 0..@sounds.size {
    if other != at { line.sounds[other] == @sounds[other] }
  } by {
    if answer_in(@answers, other) is some(given) {
      prove line.answers.has(Answer { at: other, length: given })
    }
  }

  line
}

fn with_answer(answers: [Answer], at: Int, length: Length?) -> List<Answer> {
  claim if agree(answers) { agree(result) }
  claim every answer: Answer {
    result.has(answer)
      == if answer.at == at { length == answer.length } else { answers.has(answer) }
  }

  var changed = answers.filter(answer => answer.at != at)
  if length is some(chosen) { changed.push(Answer { at, length: chosen }) }
  changed
}

pub fn Line.origin_of(self, at: Size) -> Origin {
  @script.origin_of(@syllables[at].from, @syllables[at].text.size)
}

// The same words, after a change to how some are said. A syllable of such a word no longer has its
// origin, so her answers on those words are dropped.
pub fn Line.reread(self, script: Script) -> Line {
  proved require script.text == @text
  claim result.script == script
  claim if script == @script { result == self }

  // No answer moves to another syllable.
  claim every answer in result.answers {
    any given in @answers {
      given.length == answer.length
        and @syllables[given.at].text == result.syllables[answer.at].text
        and @origin_of(given.at) == result.origin_of(answer.at)
    }
  }

  if script == @script { return self }
  fresh = read_from(script, [])
  if @answers.is_empty() { return fresh }
  read_from(script, @answers.filter_map(given => Answer {
    ..given,
    at: try @found_in(fresh, given.at, 0),
  }))
}

// Where a syllable is in the other line, whose text has its word `shift` further on.
fn Line.found_in(self, other: Line, at: Int, shift: Int) -> Size? {
  require 0 <= at < @syllables.size
  claim if result is some(found) {
    found < other.syllables.size
      and other.syllables[found].text == @syllables[at].text
      and if shift == 0 { other.origin_of(found) == @origin_of(at) }
  }

  was = @origin_of(at)
  origin = Origin { ..was, from: was.from + shift, to: was.to + shift }
  for found, syllable in other.syllables {
    if syllable.text == @syllables[at].text and other.origin_of(found) == origin { return found }
  }

  none
}

// The lines that an edit puts in place of this one. Each word that she hasn't touched keeps its
// answers, where they're still possible, and her choice to read it as spelled.
pub fn Line.rewritten(self, texts: [Str], ways: [Way] = [], after_caret: Size = 0) -> List<Line> {
  require not texts.is_empty()
  claim result.size == texts.size
  claim every index, line in result { line.text == texts[index] and line.script.follows(ways) }
  claim every line in result { inherits(line, self) }

  has_choices = not @answers.is_empty() or not @script.as_spelled.is_empty()
  untouched = if has_choices { untouched_words(@text, texts, after_caret) } else { [] }
  List.filled_by(texts.size, index => @carried_into(texts[index], ways, index, untouched))
}

// An answer never lands on a syllable that's spelled differently from the one it was given for.
spec fn inherits(line: Line, before: Line) -> Bool {
  every answer in line.answers {
    any given in before.answers {
      given.length == answer.length
        and before.syllables[given.at].text == line.syllables[answer.at].text
    }
  }
}

fn Line.carried_into(self, text: Str, ways: [Way], index: Size, untouched: [Untouched]) -> Line {
  claim result.text == text and result.script.follows(ways) and inherits(result, self)

  here = untouched.filter(it => it.line == index)
  fresh = read_from(Script(text, ways: ways, as_spelled: carried_choices(@script, text, here)), [])
  if @answers.is_empty() { return fresh }
  read_from(fresh.script, @answers.filter_map(given => {
    at = match @word_at(given.at, untouched) {
      some(word) => if word.line == index { @found_in(fresh, given.at, word.shift) } else { none }
      none => if index == 0 { @left_in(fresh, given.at, here) } else { none }
    }

    Answer { ..given, at: try at }
  }))
}

// Her answers on untouched words that are missing from the lines that took this one's place.
pub fn Line.answers_lost(self, lines: [Line], after_caret: Size) -> List<Answer> {
  require not lines.is_empty()

  if @answers.is_empty() { return [] }
  untouched = untouched_words(@text, lines.map(line => line.text), after_caret)
  @answers.filter(given => {
    word = @word_at(given.at, untouched) else return false
    at = @found_in(lines[word.line], given.at, word.shift) else return true
    lines[word.line].answer_at(at) != given.length
  })
}

// A word that has been run into its neighbor is no longer the one that she chose for.
fn carried_choices(script: Script, text: Str, untouched: [Untouched]) -> List<Size> {
  if script.as_spelled.is_empty() { return [] }
  words = typed_words(text)
  untouched.filter(it => script.as_spelled.has(it.word.from)).filter_map(kept => {
    words.first_where(
      it => it.from == kept.word.from + kept.shift and it.text == kept.word.text
    )?.from
  })
}

// The word that has this syllable, if it's one of these.
fn Line.word_at(self, at: Int, untouched: [Untouched]) -> Untouched? {
  require 0 <= at < @syllables.size

  from = @origin_of(at).from
  untouched.first_where(it => it.held(from))
}

// In a word that she has touched, a syllable keeps its answer if it's before or after the part that
// she changed, unless that has settled its doubt.
fn Line.left_in(self, other: Line, at: Int, untouched: [Untouched]) -> Size? {
  require 0 <= at < @syllables.size
  claim if result is some(found) {
    found < other.syllables.size and other.syllables[found].text == @syllables[at].text
  }

  found = try carried_to(at, @syllables.map(it => it.text), other.syllables.map(it => it.text))
  if @syllables[at].is_doubtful() and not other.syllables[found].is_doubtful() { return none }
  from = other.origin_of(found).from
  if untouched.any(it => it.held(from - it.shift)) { none } else { found }
}
