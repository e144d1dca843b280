// Carries her answers, and her choices to read a word as spelled, through an edit of a line. Words
// that she hasn't touched are found first, and take their answers with them. In a word that she has
// touched, a syllable is followed by its position.
import ./line { Answer, Line }
import ./script { Script }
import ./ways { Way }
import ./words { TypedWord, typed_words }

// The lines that take the place of one. `ruled_out` has her answers on untouched words that
// couldn't stay, which she has to be told of.
pub data Edited { lines: List<Line>, ruled_out: List<Answer> }

// The last `after_caret` bytes of the new text weren't changed.
pub fn edited(before: Line, texts: [Str], ways: [Way] = [], after_caret: Size = 0) -> Edited {
  require not texts.is_empty()
  claim result.lines.size == texts.size
  claim every index, line in result.lines {
    line.text == texts[index] and line.script.follows(ways)
  }

  claim every line in result.lines { inherits(line, before) }

  has_choices = not before.answers.is_empty() or not before.script.as_spelled.is_empty()
  untouched = if has_choices { untouched_words(before.text, texts, after_caret) } else { [] }
  unanswered = List.filled_by(texts.size, index => {
    here = untouched.filter(it => it.line == index)
    as_spelled = still_as_spelled(before.script, texts[index], here)
    Line.read_from(Script(texts[index], ways: ways, as_spelled: as_spelled), [])
  })

  if before.answers.is_empty() { return Edited { lines: unanswered, ruled_out: [] } }

  followed = before.answers.map(given => follow_answer(given, before, unanswered, untouched))
  lines = List.filled_by(texts.size, index => {
    answers = followed.filter_map(it => if it.line == index { it.carried() } else { none })
    Line.read_from(unanswered[index].script, answers)
  })

  lost = followed.filter(it => it.is_untouched and not it.has_stayed(lines))
  Edited { lines, ruled_out: lost.map(it => it.given) }
}

// An answer never lands on a syllable that's spelled differently from the one it was given for.
spec fn inherits(line: Line, before: Line) -> Bool {
  every answer in line.answers {
    any given in before.answers {
      given.length == answer.length
        and before.syllables[given.at].text == line.syllables[answer.at].text
    }
  }
}

// An answer, and where its syllable is in the new line numbered `line`, if it's still there.
data Followed { given: Answer, is_untouched: Bool, line: Size, at: Size? }

fn Followed.carried(self) -> Answer? { Answer { ..@given, at: try @at } }

// Its syllable may be there, but no longer able to have that length.
fn Followed.has_stayed(self, lines: [Line]) -> Bool {
  @at is some(at) and lines[@line].answer_at(at) == @given.length
}

fn follow_answer(given: Answer, before: Line, lines: [Line], untouched: [Untouched]) -> Followed {
  require 0 <= given.at < before.syllables.size
  claim result.given == given
  claim if result.at is some(at) {
    lines.get(result.line) is some(line)
      and at < line.syllables.size
      and line.syllables[at].text == before.syllables[given.at].text
  }

  from = before.origin_of(given.at).from
  if untouched.first_where(it => it.held_before(from)) is some(word) {
    at = lines[word.line].find_by_origin(before, given.at, word.shift)
    return Followed { given, is_untouched: true, line: word.line, at }
  }

  at = find_in_touched_word(lines[0], before, given.at, untouched.filter(it => it.line == 0))
  Followed { given, is_untouched: false, line: 0, at }
}

// Such a syllable keeps its answer if it's before or after the part that she changed, unless that
// has settled its doubt. It's never taken for a syllable of an untouched word.
fn find_in_touched_word(line: Line, before: Line, at: Int, untouched: [Untouched]) -> Size? {
  require 0 <= at < before.syllables.size
  claim if result is some(found) {
    found < line.syllables.size and line.syllables[found].text == before.syllables[at].text
  }

  (was, now) = (before.syllables.map(it => it.text), line.syllables.map(it => it.text))
  found = try find_by_position(at, was, now)
  if before.syllables[at].is_doubtful() and not line.syllables[found].is_doubtful() { return none }
  from = line.origin_of(found).from
  if untouched.any(it => it.holds_now(from)) { none } else { found }
}

// Counts from whichever end of the row is unchanged as far as this syllable, if either is.
fn find_by_position(at: Int, before: [Text], after: [Text]) -> Size? {
  proved require 0 <= at < before.size
  claim if result is some(now) { now < after.size and after[now] == before[at] }

  from = shared_start_size(before, after)
  if at < from { return at }
  if at < before.size - shared_end_size(before[from..], after[from..]) { return none }
  at + after.size - before.size
}

// A word that has been run into its neighbor is no longer the one that she chose for.
fn still_as_spelled(before: Script, text: Str, untouched: [Untouched]) -> List<Size> {
  if before.as_spelled.is_empty() { return [] }
  words = typed_words(text)
  untouched.filter(it => before.as_spelled.has(it.word.from)).filter_map(kept => {
    words.first_where(
      it => it.from == kept.word.from + kept.shift and it.text == kept.word.text
    )?.from
  })
}

// A word or a link of the old line. Of the lines that took that one's place, it's now in the one
// numbered `line`, at an offset that's greater by `shift`.
data Untouched { word: TypedWord, line: Size, shift: Int }

fn Untouched.held_before(self, offset: Int) -> Bool { @word.from <= offset < @word.to() }

fn Untouched.holds_now(self, offset: Int) -> Bool { @held_before(offset - @shift) }

// They're the words before and after the part that she changed, and any in that part that the first
// line still has, as when she pastes a line back with two corrections.
fn untouched_words(before: Str, lines: [Str], after_caret: Size) -> List<Untouched> {
  require not lines.is_empty()
  claim every it in result { it.line < lines.size }

  words = typed_words(before, with_links: true)
  if lines.find(before) is some(line) {
    return words.map(word => Untouched { word, line, shift: 0 })
  }

  (first, last) = (lines[0], lines[lines.size - 1])
  changed = changed_part(before, lines, after_caret)
  typed_to = min(changed.new_to, first.size)
  var retyped =
    typed_words(first, with_links: true).filter(it => changed.from < it.to() and it.from < typed_to)

  // She has touched a word that she has typed onto the end of.
  lengthened = if changed.from < typed_to { retyped.first()?.from } else { none }

  var untouched = List<Untouched>()
  for word in words {
    if word.to() <= changed.from and word.from != lengthened {
      untouched.push(Untouched { word, line: 0, shift: 0 })
    } else if word.from >= changed.old_to {
      untouched.push(Untouched { word, line: lines.size - 1, shift: last.size - before.size })
    } else if retyped.find_where(it => it.text == word.text) is some(at) {
      untouched.push(Untouched { word, line: 0, shift: retyped.remove(at).from - word.from })
    }
  }

  untouched
}

// The bytes from the offset `from` up to `old_to` have been replaced by those up to `new_to`, where
// the new lines are laid end to end.
data ChangedPart { from: Size, old_to: Size, new_to: Size }

// No text has this byte, so no stretch of the old line can be found across a break.
const line_break: [u8] = [0xFF]

// The text alone can't tell which rote of rote rote she has deleted, but the caret can.
fn changed_part(before: [u8], lines: [Str], after_caret: Size) -> ChangedPart {
  after = lines.map(line => line.bytes).join(line_break)
  spared_size = min(after_caret, shared_end_size(before, after))
  from = shared_start_size(before[..before.size - spared_size], after[..after.size - spared_size])
  end_size = shared_end_size(before[from..], after[from..])
  ChangedPart { from, old_to: before.size - end_size, new_to: after.size - end_size }
}

fn shared_start_size<T: Equal>(one: [T], other: [T]) -> Size {
  claim result <= min(one.size, other.size) and every at in 0..result { one[at] == other[at] }

  var size = 0
  while size < one.size and size < other.size and one[size] == other[size] { size += 1 }
  size
}

fn shared_end_size<T: Equal + Copy>(one: [T], other: [T]) -> Size {
  claim result <= min(one.size, other.size)
  claim every at in one.size - result..one.size { one[at] == other[at + other.size - one.size] }

  shared_start_size(one.reversed(), other.reversed())
}
