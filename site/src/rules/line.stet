// A line as the poet typed it, with what she has said about how it's spoken.
import ./sound { Length, Sound }
import ./syllable { Syllable, syllables_of }

// She says the syllable at this position with this length.
pub data Answer { at: Int, length: Length }

pub type Line {
  pub readonly text: Text,
  pub readonly syllables: List<Syllable>,
  pub readonly answers: List<Answer>,
  pub readonly sounds: List<Sound>,
}
  // What's scanned is the whole of her text, and an answer can only choose among a syllable's own
  // lengths.
  claim @syllables == syllables_of(@text) and @sounds.size == @syllables.size
  claim every at in 0..@sounds.size { is_within(@sounds[at], @syllables[at].sound) }

spec fn is_within(said: Sound, spelled: Sound) -> Bool {
  said.is_slight == spelled.is_slight
    and every length in said.lengths { spelled.lengths.has(length) }
}

// Answers that the text doesn't leave open are dropped.
pub fn Line.new(text: Str, answers: [Answer] = []) -> Line {
  claim result.text == text
  claim if answers.is_empty() {
    result.sounds == result.syllables.map(syllable => syllable.sound)
  }

  syllables = syllables_of(text)
  kept = answers.filter(answer => is_open_to(answer, syllables))
  Line { text, syllables, answers: kept, sounds: as_answered(syllables, kept) }
}

fn as_answered(syllables: [Syllable], answers: [Answer]) -> List<Sound> {
  claim result.size == syllables.size
  claim every at in 0..result.size { is_within(result[at], syllables[at].sound) }
  claim if answers.is_empty() { result == syllables.map(syllable => syllable.sound) }

  List.filled_by(syllables.size, at => narrowed(syllables[at].sound, answer_in(answers, at)))
}

fn is_open_to(answer: Answer, syllables: [Syllable]) -> Bool {
  syllable = syllables.get(answer.at) else return false
  syllable.doubt is not none and syllable.sound.lengths.has(answer.length)
}

fn narrowed(sound: Sound, answer: Length?) -> Sound {
  chosen = answer else return sound
  Sound { ..sound, lengths: sound.lengths.filter(length => length == chosen) }
}

fn answer_in(answers: [Answer], at: Int) -> Length? {
  answers.first_where(it => it.at == at)?.length
}

pub fn Line.answer_at(self, at: Int) -> Length? { answer_in(@answers, at) }

// With no length, the syllable is left open again.
pub fn Line.answered(self, at: Int, length: Length?) -> Line {
  claim result.text == @text

  var answers = @answers.filter(answer => answer.at != at)
  if length is some(chosen) { answers.push(Answer { at, length: chosen }) }
  Line(@text, answers: answers)
}

// Her answers stay with the syllables before and after the part that she changed.
pub fn Line.rewritten(self, text: Str) -> Line {
  claim result.text == text

  before = @syllables.map(syllable => syllable.text)
  after = syllables_of(text).map(syllable => syllable.text)
  same_start = shared_start(before, after)
  same_end = shared_start(before[same_start..].reversed(), after[same_start..].reversed())
  answers = @answers.filter_map(answer => {
    if answer.at < same_start { return answer }
    if answer.at < before.size - same_end { return none }
    Answer { ..answer, at: answer.at + after.size - before.size }
  })

  Line(text, answers: answers)
}

fn shared_start(one: [Text], other: [Text]) -> Size {
  var size = 0
  while size < one.size and size < other.size and one[size] == other[size] { size += 1 }
  size
}
