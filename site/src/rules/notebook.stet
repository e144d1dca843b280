// All that's saved in the browser. It holds only what the poet typed and chose, and the rest is
// worked out again on opening, so nothing that's saved can make a line count as scanning.
import json { Json }
import unicode
import ./allowance { Allowance }
import ./line { Line, SavedAnswer }
import ./older_saves { opened_poem }
import ./pattern
import ./poem {
  Poem, Verse, ends_with_couplet, follow, has_words, is_added, is_closed_up, is_empty_line, words,
}
import ./prosody { Meter, Prosody }
import ./script { Script }
import ./ways { Way }

// `as_spelled` has the offset of each taught word that she has read as it's spelled.
//
// A line that a change to the list has reopened is waiting. She sees it as open, but it's saved as
// an accepted line is, and so is accepted again if its meter comes back.
pub data SavedLine {
  text: Text,
  answers: List<SavedAnswer> = [],
  as_spelled: List<Size> = [],
  is_accepted_or_waiting: Bool = false,
}

SavedLine is Json { is_accepted_or_waiting as "is_accepted" }

pub data SavedPoem { title: Text = "", note: Text = "", lines: List<SavedLine> = [] }
pub data SavedMeter { name: Text, notation: Text }

pub data Notebook {
  meters: List<SavedMeter>,
  allowed: List<Allowance>,
  ways: List<Way> = [],
  poems: List<SavedPoem>,
  open: Size,
} where open < poems.size

Notebook is Json

pub fn Notebook.new(prosody: Prosody, first_poem: SavedPoem) -> Notebook {
  claim result.lists(prosody) and result.poems == [first_poem]

  Notebook {
    meters: saved_meters(prosody.meters),
    allowed: prosody.allowed,
    poems: [first_poem],
    open: 0,
  }
}

// The notebook has just these meters, in this order, and just these allowances.
pub spec fn Notebook.lists(self, prosody: Prosody) -> Bool {
  @allowed == prosody.allowed and spell(@meters, prosody.meters)
}

spec fn spell(saved: [SavedMeter], meters: [Meter]) -> Bool {
  saved.size == meters.size and every at in 0..saved.size {
    saved[at].name == meters[at].name and pattern.spells(saved[at].notation, meters[at].places)
  }
}

fn saved_meters(meters: [Meter]) -> List<SavedMeter> {
  claim spell(result, meters)

  meters.map(meter => SavedMeter { name: meter.name, notation: pattern.notation_of(meter.places) })
}

// The page never saves a notation that it can't read, but someone could edit one by hand.
pub fn Notebook.prosody(self) -> Prosody {
  claim every prosody: Prosody {
    if @lists(prosody) { result == prosody }
  }

  var meters = List<Meter>()
  for saved in @meters {
    meters.push(Meter(saved.name, pattern.parse(saved.notation) catch _ { continue }))
  }

  Prosody { meters, allowed: @allowed }
}

pub fn Notebook.set_prosody(edit self, prosody: Prosody) {
  claim @poems == old @poems and @open == old @open and @ways == old @ways
  claim @lists(prosody)

  @meters = saved_meters(prosody.meters)
  @allowed = prosody.allowed
}

pub fn Notebook.change_list(edit self, prosody: Prosody) {
  claim @lists(prosody) and @words() == (old self).words() and @open == old @open
  claim @ways == old @ways
  claim @poems.size == (old @poems).size
    and every index, poem in @poems { differ_only_in_acceptance(old @poems[index], poem) }

  // No line of any poem is reopened, but those that the new list can't keep with the rest.
  claim every index, poem in @poems {
    if poem.under(prosody, @ways) returns now {
      if (old @poems[index]).under((old self).prosody(), @ways) returns was {
        if was.relisted(prosody) returns kept { stay_accepted(kept.verses, now.verses) }
      }
    }
  }

  before = @prosody()
  @poems = @poems.map(poem => poem.relisted(before, prosody, @ways))
  @set_prosody(prosody)
}

// Each line that the change reopens waits, unless such lines would take the meter away from one
// that she sees as accepted.
fn SavedPoem.relisted(self, before: Prosody, after: Prosody, ways: [Way]) -> SavedPoem {
  claim differ_only_in_acceptance(self, result) and words_in(result) == words_in(self)
  claim if result.under(after, ways) returns now {
    stay_accepted(@under(before, ways).relisted(after).verses, now.verses)
  }

  now = @under(before, ways).relisted(after)
  if are_kept(now.verses, @under(after, ways).verses) { return self }

  settled = @with_waiting(now, _ => false)
  prove not @lines.is_empty() and now.verses.size == @lines.size
  prove if opened(settled.lines, ways) returns verses { verses == now.verses }
  settled
}

// `shown` is the poem as she sees it.
fn SavedPoem.is_waiting(self, shown: Poem, at: Size) -> Bool {
  @lines[at].is_accepted_or_waiting and not shown.verses[at].is_accepted
}

// The lines that she sees as accepted are saved so. Of the rest, just those that are picked wait.
fn SavedPoem.with_waiting(self, shown: Poem, waits: fn(Size) -> Bool) -> SavedPoem {
  lines = List.filled_by(@lines.size, at => {
    SavedLine { ..@lines[at], is_accepted_or_waiting: shown.verses[at].is_accepted or waits(at) }
  })

  SavedPoem { ..self, lines }
}

pub fn Notebook.change_ways(edit self, ways: [Way]) {
  claim self == Notebook { ..old self, ways, poems: @poems } and @words() == (old self).words()
  claim @poems.size == (old @poems).size and every index, poem in @poems {
    poem.title == old @poems[index].title and poem.note == old @poems[index].note
  }

  // Each poem, open or not, now opens as her new ways leave it.
  claim every index, poem in @poems {
    opens_retaught(old @poems[index], poem, (old self).prosody(), old @ways, ways)
  }

  prosody = @prosody()
  @poems = @poems.map(poem => poem.retaught(prosody, @ways, ways))
  @ways = ways
}

spec fn opens_retaught(
  poem: SavedPoem,
  changed: SavedPoem,
  prosody: Prosody,
  before: [Way],
  after: [Way],
) -> Bool {
  if changed.under(prosody, after) returns now {
    if poem.under(prosody, before) returns was {
      if was.retaught(after) returns taught { now == taught }
    }
  }
}

// A line that her way reopens doesn't wait, or it could set another meter. One that was waiting
// still does if it's read as it was, unless such lines would change what she sees.
fn SavedPoem.retaught(self, prosody: Prosody, before: [Way], after: [Way]) -> SavedPoem {
  claim result.title == @title and result.note == @note and words_in(result) == words_in(self)
  claim opens_retaught(self, result, prosody, before, after)

  was = @under(prosody, before)
  now = was.retaught(after)
  if now.verses == was.verses and @under(prosody, after) == now { return self }

  settled = @holding(now)
  waiting =
    settled.with_waiting(now, at => @is_waiting(was, at) and now.verses[at] == was.verses[at])
  if waiting != settled and waiting.under(prosody, after) == now { waiting } else { settled }
}

pub spec fn differ_only_in_acceptance(one: SavedPoem, other: SavedPoem) -> Bool {
  one.title == other.title
    and one.note == other.note
    and one.lines.size == other.lines.size
    and every at, line in one.lines {
      line.text == other.lines[at].text
        and line.answers == other.lines[at].answers
        and line.as_spelled == other.lines[at].as_spelled
    }
}

pub spec fn stay_accepted(before: [Verse], after: [Verse]) -> Bool {
  before.size == after.size and every at in 0..before.size {
    if before[at].is_accepted { after[at].is_accepted }
  }
}

fn are_kept(before: [Verse], after: [Verse]) -> Bool {
  claim result == stay_accepted(before, after)

  before.size == after.size
    and every at in 0..before.size { not before[at].is_accepted or after[at].is_accepted }
}

// Whether the same lines are now judged by another list, or have a word read another way.
pub fn Notebook.is_reread_since(self, before: Notebook) -> Bool {
  @meters != before.meters
    or @allowed != before.allowed
    or @ways != before.ways
    or @poems.size == before.poems.size
      and any index, poem in @poems { poem.is_switched_since(before.poems[index]) }
}

fn SavedPoem.is_switched_since(self, before: SavedPoem) -> Bool {
  @lines.size == before.lines.size and any at, line in @lines {
    line.as_spelled != before.lines[at].as_spelled and line.text == before.lines[at].text
  }
}

// For each poem, how many lines she saw as accepted before a change, and now doesn't.
pub fn Notebook.reopened_since(self, before: Notebook) -> List<Int> {
  require @poems.size == before.poems.size
  claim result.size == @poems.size

  (old_list, new_list) = (before.prosody(), @prosody())
  List.filled_by(@poems.size, index => {
    count_reopened(
      before.poems[index].under(old_list, before.ways).verses,
      @poems[index].under(new_list, @ways).verses,
    )
  })
}

fn count_reopened(before: [Verse], after: [Verse]) -> Int {
  require before.size == after.size
  claim result >= 0 and (result == 0) == stay_accepted(before, after)

  var count = 0
  for at, verse in before {
    if verse.is_accepted and not after[at].is_accepted { count += 1 }
  }

  count
}

// The text of every line of every poem. A poem with no lines is shown with an empty one.
pub spec fn Notebook.words(self) -> [[Text]] { @poems.map(poem => words_in(poem)) }

pub spec fn words_in(poem: SavedPoem) -> [Text] {
  if poem.lines.is_empty() { [""] } else { poem.lines.map(saved => saved.text) }
}

// The open poem, which always has a line to type in.
pub fn Notebook.poem(self) -> Poem {
  spec texts = @poems[@open].lines.map(saved => saved.text)
  claim if not texts.is_empty() { result.verses.map(verse => verse.line.text) == texts }
  claim if texts.is_empty() { result.verses.map(verse => verse.line.text) == [""] }

  claim result.ways == @ways

  // A poem that was saved under this list and these ways comes back whole, with its answers and
  // accepted lines.
  claim every poem: Poem {
    if @lists(poem.prosody) and @ways == poem.ways and @holds(poem) and not poem.verses.is_empty() {
      result == poem
    }
  }

  claim every prosody: Prosody {
    if @lists(prosody) { result.prosody == prosody }
  }

  @poems[@open].under(@prosody(), @ways)
}

fn SavedPoem.under(self, prosody: Prosody, ways: [Way]) -> Poem {
  opened_poem(prosody, opened(@lines, ways), ways)
}

fn SavedLine.script(self, ways: [Way]) -> Script {
  Script(@text, ways: ways, as_spelled: @as_spelled)
}

// The open poem's lines are saved with just these words, answers and acceptances.
pub spec fn Notebook.holds(self, poem: Poem) -> Bool { records(@poems[@open].lines, poem.verses) }

spec fn records(lines: [SavedLine], verses: [Verse]) -> Bool {
  lines.size == verses.size and every at, saved in lines {
    saved.text == verses[at].line.text
      and saved.answers == verses[at].line.saved_answers()
      and saved.as_spelled == verses[at].line.script.as_spelled
      and saved.is_accepted_or_waiting == verses[at].is_accepted
  }
}

fn opened(lines: [SavedLine], ways: [Way]) -> List<Verse> {
  claim follow(result, ways)
  claim result.map(verse => verse.line.text)
    == if lines.is_empty() { [""] } else { lines.map(saved => saved.text) }
  claim every verses: List<Verse> {
    if records(lines, verses) and follow(verses, ways) and not lines.is_empty() { result == verses }
  }

  claim every at, saved in lines {
    result[at].line == Line.restored(saved.script(ways), saved.answers)
      and result[at].is_accepted == saved.is_accepted_or_waiting
  }

  if lines.is_empty() { return [Verse { line: Line("", ways: ways) }] }
  lines.map(saved => {
    Verse {
      line: Line.restored(saved.script(ways), saved.answers),
      is_accepted: saved.is_accepted_or_waiting,
    }
  })
}

pub fn Notebook.keep(edit self, poem: Poem) {
  claim @holds(poem)
  claim self == Notebook {
    ..old self,
    poems: (old @poems).with_item_at(@open, SavedPoem {
      ..(old @poems)[@open],
      lines: @poems[@open].lines,
    }),
  }

  @poems[@open] = @poems[@open].holding(poem)
}

// Saves the lines as she sees them, so none is left waiting.
fn SavedPoem.holding(self, poem: Poem) -> SavedPoem {
  claim result.title == @title and result.note == @note and records(result.lines, poem.verses)
  claim if not poem.verses.is_empty() {
    words_in(result) == words(poem.verses)
      and if result.under(poem.prosody, poem.ways) returns now { now == poem }
  }

  lines = poem.verses.map(verse => SavedLine {
    text: verse.line.text,
    answers: verse.line.saved_answers(),
    as_spelled: verse.line.script.as_spelled,
    is_accepted_or_waiting: verse.is_accepted,
  })

  SavedPoem { ..self, lines }
}

// Opens the new poem too.
pub fn Notebook.add_poem(edit self, poem: SavedPoem) {
  claim @poems == old @poems + [poem] and @open == (old @poems).size

  @poems.push(poem)
  @open = @poems.size - 1
}

pub fn Notebook.remove_open_poem(edit self) {
  claim @poems
    == if (old @poems).size == 1 { [SavedPoem {}] } else { (old @poems).without(old @open) }

  var left = copy @poems
  _ = left.remove(@open)
  if left.is_empty() { left.push(SavedPoem {}) }
  self = Notebook { ..self, poems: left, open: max(@open - 1, 0) }
}

// Moves the open poem's couplet that holds this line. If `to` is just past the last poem, it goes
// to a new one. Both are saved as she sees them, or a line that's waiting for its meter could come
// to outnumber those that are accepted.
pub fn Notebook.move_couplet(edit self, at: Size, to: Size) {
  claim @meters == old @meters and @allowed == old @allowed
  claim @ways == old @ways and @open == old @open
  claim are_moved((old self).words(), @words(), @open, at, to)
  claim if not can_move((old self).words(), @open, at, to) { self == old self }

  // No title changes, and nor does anything in a third poem. A new poem is untitled.
  claim every index, poem in old @poems {
    @poems.get(index) is some(now)
      and now.title == poem.title
      and now.note == poem.note
      and (index == @open or index == to or now == poem)
  }

  claim every added in @poems[(old @poems).size..] { added.title == "" and added.note == "" }

  // Both poems now open with the answers and accepted lines that they should.
  claim if can_move((old self).words(), @open, at, to) {
    opens_moved(
      old @poems[@open],
      (old @poems).get(to) else SavedPoem {},
      at,
      @poems[@open],
      @poems[to],
      (old self).prosody(),
      @ways,
    )
  }

  prosody = @prosody()
  var source = @poems[@open].under(prosody, @ways)
  if to == @open or to > @poems.size or at >= source.verses.size { return }
  if not has_words(source.couplet_at(at)) { return }

  if to == @poems.size { @poems.push(SavedPoem {}) }
  var target = @poems[to].under(prosody, @ways)
  target.add_couplet(source.couplet_at(at))
  source.remove_couplet(at)
  @poems[to] = @poems[to].holding(target)
  @poems[@open] = @poems[@open].holding(source)
}

pub spec fn can_move(poems: [[Text]], from: Size, at: Size, to: Size) -> Bool {
  require from < poems.size

  to != from
    and to <= poems.size
    and at < poems[from].size
    and any text in couplet_in(poems[from], at) { not is_empty_line(text) }
}

spec fn couplet_in(lines: [Text], at: Size) -> [Text] {
  require at < lines.size

  lines[at / 2 * 2..min(at / 2 * 2 + 2, lines.size)]
}

// Just the couplet's words leave one poem and end the other, and the rest stay where they were.
pub spec fn are_moved(before: [[Text]], after: [[Text]], from: Size, at: Size, to: Size) -> Bool {
  require from < before.size

  if not can_move(before, from, at, to) { return after == before }
  couplet = couplet_in(before[from], at)
  left = before[from][..at / 2 * 2] + before[from][at / 2 * 2 + couplet.size..]
  after.size == max(before.size, to + 1)
    and after[from] == (if left.is_empty() { [""] } else { left })
    and ends_with_couplet(if to < before.size { before[to] } else { [""] }, couplet, after[to])
    and every index, lines in before { index == from or index == to or after[index] == lines }
}

spec fn opens_moved(
  source: SavedPoem,
  target: SavedPoem,
  at: Size,
  left: SavedPoem,
  grown: SavedPoem,
  prosody: Prosody,
  ways: [Way],
) -> Bool {
  if source.under(prosody, ways) returns was {
    at < was.verses.size
      and (if left.under(prosody, ways) returns now { is_closed_up(was.verses, at, now.verses) })
      and if target.under(prosody, ways) returns before {
        if grown.under(prosody, ways) returns after {
          is_added(before.verses, was.couplet_at(at), after.verses, prosody)
        }
      }
  }
}

// How many lines of a couplet she saw as accepted, and doesn't now that it ends this poem.
pub fn Notebook.reopened_by_move(self, couplet: [Verse], to: Size) -> Int {
  verses = @poems[to].under(@prosody(), @ways).verses
  count_reopened(couplet, verses[verses.size - couplet.size..])
}

pub fn SavedPoem.is_blank(self) -> Bool {
  claim result == (@title.is_blank() and every text in words_in(self) { text.is_blank() })

  @title.is_blank() and @lines.all(line => line.text.is_blank())
}

// A poem with no title goes by its first line, as a ghazal does.
pub fn SavedPoem.heading(self) -> Text {
  if not @title.is_blank() { return @title }
  @lines.first_where(line => not line.text.is_blank())?.text else "Untitled poem"
}

// What a poem is called in the Notebook menu, and in a notice.
pub fn SavedPoem.short_heading(self) -> Text { unicode.truncate(@heading(), 36) }
