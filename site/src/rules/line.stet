// A line as the poet typed it, with what she has said about how it's spoken.
import ./script { Origin, Script }
import ./sound { Length, Sound }
import ./syllable { Syllable, have_own_numbers, hold_every_letter, syllables_of }
import ./ways { Way }

// She says the syllable at this position with this length.
pub data Answer { at: Int, length: Length }

// An answer as it's saved, where `at` is its syllable's number. It's moot if a change to the next
// word has left the syllable with no other length.
pub data SavedAnswer { at: Int, length: Length, is_moot: Bool = false }

pub type Line {
  pub readonly text: Text,
  pub readonly script: Script,
  pub readonly syllables: List<Syllable>,
  pub readonly answers: List<Answer>,
  pub readonly sounds: List<Sound>,
}
  // What's scanned is the whole of her text, as if she'd typed her ways in it, and an answer can
  // only choose among a syllable's own lengths.
  claim @script.text == @text
  claim @syllables == syllables_of(@script.spoken) and @sounds.size == @syllables.size
  claim hold_every_letter(@syllables, @script.spoken) and have_own_numbers(@syllables)
  claim every at in 0..@sounds.size { is_within(@sounds[at], @syllables[at].sound) }
  // Her answers are followed, and they touch no other syllable.
  claim agree(@answers) and every answer in @answers { is_open_to(answer, @syllables) }
  claim follows(@sounds, @answers, @syllables)

spec fn is_within(said: Sound, spelled: Sound) -> Bool {
  said.when_short == spelled.when_short
    and every length in said.lengths { spelled.lengths.has(length) }
}

// A syllable that she has answered for has just that length, and any other has all of its own.
spec fn follows(sounds: [Sound], answers: [Answer], syllables: [Syllable]) -> Bool {
  sounds.size == syllables.size and every at in 0..sounds.size {
    (every answer in answers {
      if answer.at == at { sounds[at].lengths == [answer.length] }
    }) and (sounds[at] == syllables[at].sound or any answer in answers { answer.at == at })
  }
}

// No syllable is given two lengths.
spec fn agree(answers: [Answer]) -> Bool {
  every one in answers {
    every other in answers {
      if one.at == other.at { one.length == other.length }
    }
  }
}

pub fn Line.new(text: Str, ways: [Way] = [], answers: [Answer] = []) -> Line {
  claim result.text == text and result.script.follows(ways)

  Line.read_from(Script(text, ways: ways), answers)
}

// Answers that the spelling rules out are dropped, and so is one that contradicts an earlier.
pub fn Line.read_from(script: Script, answers: [Answer]) -> Line {
  claim result.script == script
  claim if answers.is_empty() {
    result.sounds == result.syllables.map(syllable => syllable.sound)
  }

  claim every answer in result.answers { answers.has(answer) }
  claim if agree(answers) {
    result.answers == answers.filter(answer => is_open_to(answer, result.syllables))
  }

  // So a line is known by its script and its answers.
  claim every line: Line {
    if line.script == script and line.answers == answers { result == line }
  }

  syllables = syllables_of(script.spoken)
  kept = usable(answers, syllables)
  Line { text: script.text, script, syllables, answers: kept, sounds: as_answered(syllables, kept) }
}

pub fn Line.saved_answers(self) -> List<SavedAnswer> {
  @answers.map(answer => numbered(answer, @syllables))
}

fn numbered(answer: Answer, syllables: [Syllable]) -> SavedAnswer {
  syllable = syllables[answer.at]
  SavedAnswer { at: syllable.number, length: answer.length, is_moot: not syllable.is_doubtful() }
}

pub fn Line.restored(script: Script, saved: [SavedAnswer]) -> Line {
  claim result.script == script

  // An answer is only ever put on the syllable that has its number.
  claim every answer in result.answers {
    any given in saved {
      given.at == result.syllables[answer.at].number and given.length == answer.length
    }
  }

  // So a line is known by its script and its saved answers.
  claim every line: Line {
    if line.script == script and line.saved_answers() == saved { result == line }
  }

  syllables = syllables_of(script.spoken)
  kept = usable(placed(saved, syllables), syllables)
  Line { text: script.text, script, syllables, answers: kept, sounds: as_answered(syllables, kept) }
}

fn placed(saved: [SavedAnswer], syllables: [Syllable]) -> List<Answer> {
  proved require have_own_numbers(syllables)
  claim every answer in result {
    0 <= answer.at < syllables.size and saved.has(numbered(answer, syllables))
  }

  claim every answers: List<Answer> {
    if answers.size == saved.size and every index, answer in answers {
      0 <= answer.at < syllables.size and saved[index] == numbered(answer, syllables)
    } {
      result == answers
    }
  }

  saved.filter_map(given => {
    at = try syllables.find_where(it => it.number == given.at)
    if syllables[at].is_doubtful() == given.is_moot { return none }
    Answer { at, length: given.length }
  })
}

fn usable(answers: [Answer], syllables: [Syllable]) -> List<Answer> {
  claim agree(result)
  claim every answer in result { answers.has(answer) and is_open_to(answer, syllables) }
  claim if agree(answers) {
    result == answers.filter(answer => is_open_to(answer, syllables))
  }

  open = answers.filter(answer => is_open_to(answer, syllables))
  open.filter(answer => answer_in(open, answer.at) == answer.length)
}

fn as_answered(syllables: [Syllable], answers: [Answer]) -> List<Sound> {
  proved require agree(answers) and every answer in answers { is_open_to(answer, syllables) }
  claim follows(result, answers, syllables)
  claim every at in 0..result.size { is_within(result[at], syllables[at].sound) }
  claim if answers.is_empty() { result == syllables.map(syllable => syllable.sound) }

  List.filled_by(syllables.size, at => narrowed(syllables[at].sound, answer_in(answers, at)))
}

fn is_open_to(answer: Answer, syllables: [Syllable]) -> Bool {
  syllable = syllables.get(answer.at) else return false
  syllable.sound.lengths.has(answer.length)
}

fn narrowed(sound: Sound, answer: Length?) -> Sound {
  chosen = answer else return sound
  Sound { ..sound, lengths: [chosen] }
}

fn answer_in(answers: [Answer], at: Int) -> Length? {
  claim if result is some(length) {
    answers.has(Answer { at, length })
  } else {
    every answer in answers { answer.at != at }
  }

  answers.first_where(it => it.at == at)?.length
}

pub fn Line.answer_at(self, at: Int) -> Length? {
  claim if @syllables.get(at) is some(syllable) {
    @sounds[at]
      == if result is some(length) {
        Sound { ..syllable.sound, lengths: [length] }
      } else {
        syllable.sound
      }
  }

  answer_in(@answers, at)
}

// With no length, the syllable is left open again.
pub fn Line.answered(self, at: Int, length: Length?) -> Line {
  claim result.text == @text and result.script == @script and result.syllables == @syllables

  // Any length of a doubtful syllable can be chosen, and then it's the only one.
  claim if length is some(chosen)
      and @syllables.get(at) is some(syllable)
      and syllable.sound.lengths.size > 1
      and syllable.sound.lengths.has(chosen) {
    result.answers.has(Answer { at, length: chosen })
      and result.sounds[at] == Sound { ..syllable.sound, lengths: [chosen] }
  }

  claim if length is none and @syllables.get(at) is some(syllable) {
    result.answer_at(at) is none and result.sounds[at] == syllable.sound
  }

  // Nothing changes for any other syllable.
  claim every answer: Answer {
    if answer.at != at { result.answers.has(answer) == @answers.has(answer) }
  }

  claim every other in 0..@sounds.size {
    if other != at { result.sounds[other] == @sounds[other] }
  }

  is_doubtful = @syllables.get(at) is some(syllable) and syllable.is_doubtful()
  line = Line.read_from(@script, with_answer(@answers, at, if is_doubtful { length } else { none }))
  prove every other in 0..@sounds.size {
    if other != at { line.sounds[other] == @sounds[other] }
  } by {
    if answer_in(@answers, other) is some(given) {
      prove line.answers.has(Answer { at: other, length: given })
    }
  }

  line
}

fn with_answer(answers: [Answer], at: Int, length: Length?) -> List<Answer> {
  claim if agree(answers) { agree(result) }
  claim every answer: Answer {
    result.has(answer)
      == if answer.at == at { length == answer.length } else { answers.has(answer) }
  }

  var changed = answers.filter(answer => answer.at != at)
  if length is some(chosen) { changed.push(Answer { at, length: chosen }) }
  changed
}

pub fn Line.origin_of(self, at: Size) -> Origin {
  @script.origin_of(@syllables[at].from, @syllables[at].text.size)
}

// The same words, after a change to how some are said. A syllable of such a word no longer has its
// origin, so her answers on those words are dropped.
pub fn Line.reread(self, script: Script) -> Line {
  proved require script.text == @text
  claim result.script == script
  claim if script == @script { result == self }

  // No answer moves to another syllable.
  claim every answer in result.answers {
    any given in @answers {
      given.length == answer.length
        and @syllables[given.at].text == result.syllables[answer.at].text
        and @origin_of(given.at) == result.origin_of(answer.at)
    }
  }

  if script == @script { return self }
  fresh = Line.read_from(script, [])
  if @answers.is_empty() { return fresh }
  Line.read_from(script, @answers.filter_map(given => Answer {
    ..given,
    at: try fresh.find_by_origin(self, given.at, 0),
  }))
}

// Which syllable stands for the same typed letters as one of the other line's, if those are now
// `shift` further on in her text.
pub fn Line.find_by_origin(self, other: Line, at: Int, shift: Int) -> Size? {
  require 0 <= at < other.syllables.size
  claim if result is some(found) {
    found < @syllables.size
      and @syllables[found].text == other.syllables[at].text
      and if shift == 0 { @origin_of(found) == other.origin_of(at) }
  }

  was = other.origin_of(at)
  origin = Origin { ..was, from: was.from + shift, to: was.to + shift }
  for found, syllable in @syllables {
    if syllable.text == other.syllables[at].text and @origin_of(found) == origin { return found }
  }

  none
}
