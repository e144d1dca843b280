// Finds what an edit has left alone.
import ./words { TypedWord, typed_words }

// A word or a link of the old line. Of the lines that took that one's place, it's now in the one
// numbered `line`, at an offset that's greater by `shift`.
pub data Untouched { word: TypedWord, line: Size, shift: Int }

pub fn Untouched.held(self, offset: Int) -> Bool { @word.from <= offset < @word.to() }

// They're the words before and after the part that she changed, and any in that part that the first
// line still has, as when she pastes a line back with two corrections. The bytes after the caret
// weren't changed, which tells which rote of rote rote she has deleted.
pub fn untouched_words(before: Str, lines: [Str], after_caret: Size) -> List<Untouched> {
  require not lines.is_empty()
  claim every it in result { it.line < lines.size }

  words = typed_words(before, with_links: true)
  if lines.find(before) is some(line) {
    return words.map(word => Untouched { word, line, shift: 0 })
  }

  (first, last) = (lines[0], lines[lines.size - 1])
  tail = min(after_caret, shared_end(before.bytes, last.bytes))
  head = if lines.size == 1 { first.bytes[..first.size - tail] } else { first.bytes }
  start = shared_start(before.bytes[..before.size - tail], head)
  end = shared_end(before.bytes[start..], last.bytes[if lines.size == 1 { start } else { 0 }..])
  typed_to = if lines.size == 1 { first.size - end } else { first.size }

  var changed =
    typed_words(first, with_links: true).filter(word => start < word.to() and word.from < typed_to)

  // She has touched a word that she has typed onto the end of.
  lengthened = if start < typed_to { changed.first()?.from } else { none }

  var untouched = List<Untouched>()
  for word in words {
    if word.to() <= start and word.from != lengthened {
      untouched.push(Untouched { word, line: 0, shift: 0 })
    } else if word.from >= before.size - end {
      untouched.push(Untouched { word, line: lines.size - 1, shift: last.size - before.size })
    } else if changed.find_where(it => it.text == word.text) is some(at) {
      untouched.push(Untouched { word, line: 0, shift: changed.remove(at).from - word.from })
    }
  }

  untouched
}

// Where an edit leaves one of a row of syllables, unless it's in the part that's changed.
pub fn carried_to(at: Int, before: [Text], after: [Text]) -> Size? {
  proved require 0 <= at < before.size
  claim if result is some(now) { now < after.size and after[now] == before[at] }

  same_start = shared_start(before, after)
  if at < same_start { return at }
  if at < before.size - shared_end(before[same_start..], after[same_start..]) { return none }
  at + after.size - before.size
}

fn shared_start<T: Equal>(one: [T], other: [T]) -> Size {
  claim result <= min(one.size, other.size) and every at in 0..result { one[at] == other[at] }

  var size = 0
  while size < one.size and size < other.size and one[size] == other[size] { size += 1 }
  size
}

fn shared_end<T: Equal + Copy>(one: [T], other: [T]) -> Size {
  claim result <= min(one.size, other.size)
  claim every at in one.size - result..one.size { one[at] == other[at + other.size - one.size] }

  shared_start(one.reversed(), other.reversed())
}
