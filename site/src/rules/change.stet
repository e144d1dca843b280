// Every change that the page can make to the notebook, and what each may do to her words.
import ./line { Answer }
import ./notebook { Notebook, SavedPoem, are_moved, differ_only_in_acceptance, words_in }
import ./poem { Poem, words }
import ./prosody { Prosody }
import ./sound { Length }
import ./ways { Way, with_taught }

// Writing gives the field's whole text. `after_caret` is how many of its bytes come after the
// caret, and so weren't changed, which tells which of two like words she has typed or deleted.
pub type LineChange =
  | write(text: Text, after_caret: Size)
  | answer(syllable: Size, length: Length?)
  | forget_answers
  | switch_word(from: Size, is_as_spelled: Bool)
  | accept
  | reopen
  | add_line
  | remove

pub type Change =
  | line(at: Size, change: LineChange)
  | move_couplet(at: Size, to: Size)
  | set_title(Text)
  | open_poem(Size)
  | add_poem(SavedPoem)
  | remove_poem
  | set_prosody(Prosody)
  | teach(List<Way>)
  | forget_way(word: Text)

pub fn spares_words(change: Change) -> Bool {
  change is not :line(_, :write(..) | :remove) | :move_couplet(..) | :remove_poem
}

pub spec fn changes_reading(change: Change) -> Bool {
  change is :teach(_) | :forget_way(_) | :line(_, :switch_word(..))
}

// If she has written, it returns the answers on that line that she has to be told are ruled out.
pub fn apply(edit notebook: Notebook, change: Change) -> ignorable List<Answer> {
  spec before = (old notebook).words()
  spec open = old notebook.open
  claim match change {
    :line(at, made) => if at < before[open].size {
      is_faithful(made, at, before[open], notebook.words()[open])
        and notebook.words() == before.with_item_at(open, notebook.words()[open])
    } else {
      notebook.words() == before
    }
    :move_couplet(at, to) => are_moved(before, notebook.words(), open, at, to)
    :add_poem(added) => notebook.words() == before + [words_in(added)]
    :remove_poem => notebook.words() == if before.size == 1 { [[""]] } else { before.without(open) }
    else => notebook.words() == before
  }

  // Unless she writes, moves or removes something, every line of every poem is still where it was.
  claim if spares_words(change) {
    every index, lines in before {
      notebook.words().get(index) is some(now) and lines.is_prefix_of(now)
    }
  }

  // Her list changes only when she changes it, and that can do no more to a poem than reopen lines.
  // Nothing else touches a poem that isn't open, but a change to her ways, or a couplet that's
  // moved to it.
  claim if change is :set_prosody(prosody) {
    notebook.lists(prosody) and every index, poem in old notebook.poems {
      notebook.poems.get(index) is some(now) and differ_only_in_acceptance(poem, now)
    }
  } else {
    notebook.meters == old notebook.meters
      and notebook.allowed == old notebook.allowed
      and every index, poem in old notebook.poems {
        if change is :teach(_) | :forget_way(_) {
          notebook.poems.get(index) is some(now)
            and now.title == poem.title
            and now.note == poem.note
        } else {
          index == open
            or notebook.poems.has(poem)
            or change is :move_couplet(_, to) and index == to
        }
      }
  }

  // She has no way of saying a word but one that she taught, and loses none but the one she names.
  claim every way in notebook.ways {
    (old notebook.ways).has(way) or change is :teach(taught) and taught.has(way)
  }

  claim every way in old notebook.ways {
    notebook.ways.has(way) or match change {
      :teach(taught) => any other in taught { other.word == way.word }
      :forget_way(word) => word == way.word
      else => false
    }
  }

  match change {
    :line(at, made) => {
      var poem = notebook.poem()
      if at >= poem.verses.size { return [] }
      ruled_out = change_line(edit poem, at, made)
      notebook.keep(poem)
      return ruled_out
    }
    :move_couplet(at, to) => notebook.move_couplet(at, to)
    :set_title(title) => notebook.poems[notebook.open].title = title
    :open_poem(index) => if index < notebook.poems.size { notebook.open = index }
    :add_poem(added) => notebook.add_poem(added)
    :remove_poem => notebook.remove_open_poem()
    :set_prosody(prosody) => notebook.change_list(prosody)
    :teach(taught) => notebook.change_ways(with_taught(notebook.ways, taught))
    :forget_way(word) => notebook.change_ways(notebook.ways.filter(way => way.word != word))
  }

  []
}

// Writing puts just what she typed in place of that one line, and removing takes away just that
// line. Nothing else does more than add an empty line at the end.
spec fn is_faithful(change: LineChange, at: Size, before: [Text], after: [Text]) -> Bool {
  require at < before.size

  match change {
    :write(text, _) => after == before[..at] + lines_in(text) + before[at + 1..]
    :remove => after == if before.size == 1 { [""] } else { before.without(at) }
    :accept | :add_line => after == before or after == before + [""]
    else => after == before
  }
}

// Several lines that are pasted at once each get a place of their own, but for the blank ones.
spec fn lines_in(text: Str) -> [Text] {
  if not text.has('\n') { return [text] }
  written = text.lines().filter(line => not line.is_blank())
  if written.is_empty() { [""] } else { written }
}

// Pasting loses nothing that can be seen, and keeps it in order.
pub proof fn pasting_loses_only_spaces(text: Str) {
  claim lines_in(text).flat_map(line => visible(line)) == visible(text)

  utf8_chars_lines(text, point => not is_blank_char(point))
  blank_lines_show_nothing(text.lines())
}

spec fn visible(text: [u8]) -> [Int] { utf8_chars(text).filter(point => not is_blank_char(point)) }

proof fn blank_lines_show_nothing(lines: [Str]) {
  decreases lines.size
  claim lines.filter(line => not line.is_blank()).flat_map(line => visible(line))
    == lines.flat_map(line => visible(line))

  if lines.last() is some(last) { blank_lines_show_nothing(lines[..lines.size - 1]) }
}

fn change_line(edit poem: Poem, at: Size, change: LineChange) -> List<Answer> {
  require at < poem.verses.size
  claim is_faithful(
    change,
    at,
    words(old poem.verses),
    if poem.verses.is_empty() { [""] } else { words(poem.verses) },
  )

  claim if change is :answer(syllable, length) {
    poem.verses.get(at)?.line == (old poem.verses[at].line).answered(syllable, length)
  }

  // Every other line keeps its answers and its acceptance, wherever it has moved to.
  spec added = match change {
    :write(text, _) => lines_in(text).size - 1
    :remove => -1
    else => 0
  }

  claim every index, verse in old poem.verses {
    index == at or poem.verses.get(if index < at { index } else { index + added }) == verse
  }

  // So does this one, if she has only put lines above or below it.
  claim if change is :write(text, _) and lines_in(text).has(old poem.verses[at].line.text) {
    any offset in 0..=added { poem.verses.get(at + offset) == old poem.verses[at] }
  }

  match change {
    :write(text, after_caret) => return write(edit poem, at, text, after_caret)
    :answer(syllable, length) => poem.answer(at, syllable, length)
    :forget_answers => forget_answers(edit poem, at)
    :switch_word(from, is_as_spelled) => poem.switch_word(at, from, is_as_spelled)
    :accept => if poem.accept(at) and poem.verses[at..].all(later => later.is_accepted) {
      poem.add_empty_line()
    }
    :reopen => poem.reopen(at)
    :add_line => poem.add_empty_line()
    :remove => poem.remove(at)
  }

  []
}

fn write(edit poem: Poem, at: Size, text: Str, after_caret: Size) -> List<Answer> {
  require at < poem.verses.size
  spec before = old poem.verses
  spec end = at + lines_in(text).size
  claim words(poem.verses) == words(before)[..at] + lines_in(text) + words(before)[at + 1..]
  claim poem.verses[..at] == before[..at] and poem.verses[end..] == before[at + 1..]
  claim if lines_in(text).find(before[at].line.text) is some(own) {
    poem.verses[at + own] == before[at]
  }

  if not text.has('\n') { return poem.rewrite(at, [text], after_caret: after_caret) }

  lines = text.lines().filter(line => not line.is_blank())
  if lines.is_empty() { return poem.rewrite(at, [""]) }
  poem.rewrite(at, lines, after_caret: after_caret)
}

fn forget_answers(edit poem: Poem, at: Size) {
  require at < poem.verses.size
  claim words(poem.verses) == words(old poem.verses)
  claim poem.verses == (old poem.verses).with_item_at(at, poem.verses[at])

  for given in copy poem.verses[at].line.answers { poem.answer(at, given.at, none) }
}
