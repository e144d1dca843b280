// Rules that take more than one call to state. The page never runs this file's code.
import json
import ./allowance { Allowance }
import ./line { Line }
import ./notebook { Notebook, SavedPoem, can_move, stay_accepted }
import ./pattern { Place }
import ./poem { Poem, Verse, fits_accepted, is_added, is_closed_up, keeps_a_meter, kept_by, reread }
import ./prosody { Meter, Prosody }
import ./scansion { Placing, accounts_for, can_scan }
import ./sound { Sound }
import ./verdict { judge, meters_of }
import ./ways { Way }

// When she gives an answer, the line scans in just the meters that were shown under it. It stays
// accepted if it was, and any further question is about another syllable.
pub fn an_answer_leaves_what_it_shows(poem: Poem, at: Size, chosen: Size) -> ProofOnly<Bool> {
  require at < poem.verses.size
  claim result

  if judge(poem, at) is not :scans(_, some(asked)) { return proof_only(true) }
  option = asked.options.get(chosen) else return proof_only(true)
  var after = copy poem
  after.answer(at, asked.at, option.length)
  verdict = judge(after, at)

  spec (open, said) = (poem.verses[at].line.sounds, after.verses[at].line.sounds)
  spec allowed = poem.prosody.allowed
  prove open[asked.at].lengths.size > 1 and open[asked.at].lengths.has(option.length)
  prove open[asked.at] == poem.verses[at].line.syllables[asked.at].sound
  prove said == open.with_item_at(asked.at, Sound { ..open[asked.at], lengths: [option.length] })
  prove every meter: Meter {
    if can_scan(said, meter.places, allowed, 0) { can_scan(open, meter.places, allowed, 0) }
  } by {
    narrowing_adds_no_meter(said, open, meter.places, allowed)
  }

  prove every meter: Meter {
    if can_scan(said, meter.places, allowed, 0) {
      fits_accepted(meter, after.verses, after.prosody)
        == fits_accepted(meter, poem.verses, poem.prosody)
    }
  }

  prove every meter: Meter {
    option.meters.has(meter)
      == (poem.prosody.meters.has(meter)
        and fits_accepted(meter, after.verses, after.prosody)
        and can_scan(said, meter.places, allowed, 0))
  }

  prove option.meters.has(option.meters[0])
  proof_only(
    verdict is :scans(left, next)
      and (every meter: Meter { meters_of(left).has(meter) == option.meters.has(meter) })
      and after.verses[at].is_accepted == poem.verses[at].is_accepted
      and next?.at != asked.at
  )
}

// The text that's saved in the browser gives back the same notebook.
pub proof fn a_notebook_reads_back(notebook: Notebook) {
  claim json.try_decode<Notebook>(json.encode(notebook)) == notebook
}

// A poem opens just as it was saved, with the same words, answers and accepted lines.
pub fn a_poem_opens_as_saved(take notebook: Notebook, poem: Poem) -> Bool {
  require not poem.verses.is_empty()
  claim result

  notebook.set_prosody(poem.prosody)
  notebook.ways = poem.ways
  notebook.keep(poem)
  notebook.poem() == poem
}

// After a change to the list, whichever poem she turns to has as many accepted lines as any meter
// could keep, and has them all if one meter still fits them all.
pub fn a_change_reopens_only_what_it_must(
  take notebook: Notebook,
  prosody: Prosody,
  turned_to: Size,
) -> ProofOnly<Bool> {
  require turned_to < notebook.poems.size
  claim result

  before = Notebook { ..notebook, open: turned_to }.poem().verses
  warned = Poem(prosody, before, ways: notebook.ways).verses
  notebook.change_list(prosody)
  after = Notebook { ..notebook, open: turned_to }.poem().verses
  proof count_kept(warned, after)
  proof_only(
    every meter in prosody.meters {
      kept_by(meter, before, prosody) <= after.count(verse => verse.is_accepted)
        and if fits_accepted(meter, before, prosody) { stay_accepted(before, after) }
    }
  )
}

// After a change to her ways, whichever poem she turns to has as many accepted lines as any of its
// old meters could keep. If it has one at all, it's still in one of those meters.
pub fn a_way_never_moves_a_poem(
  take notebook: Notebook,
  ways: [Way],
  turned_to: Size,
) -> ProofOnly<Bool> {
  require turned_to < notebook.poems.size
  claim result

  before = Notebook { ..notebook, open: turned_to }.poem()
  taught = before.retaught(ways)
  notebook.change_ways(ways)
  after = Notebook { ..notebook, open: turned_to }.poem()
  prove after == taught
  proof_only(
    (every meter in before.meters() {
      kept_by(meter, reread(before.verses, ways), before.prosody)
        <= after.verses.count(verse => verse.is_accepted)
    }) and keeps_a_meter(before.verses, after.verses, before.prosody)
  )
}

// Whichever poem she turns to, it's counted as reopened just if it has lost an accepted line.
pub fn no_poem_is_reopened_untold(
  before: Notebook,
  after: Notebook,
  turned_to: Size,
) -> ProofOnly<Bool> {
  require turned_to < before.poems.size, before.poems.size == after.poems.size
  claim result

  was = Notebook { ..before, open: turned_to }.poem().verses
  now = Notebook { ..after, open: turned_to }.poem().verses
  told = after.reopened_since(before)[turned_to]
  proof_only((told > 0) != stay_accepted(was, now))
}

// Whichever poem she turns to after a move, every line with words but the couplet's own is still
// there, with its answers and its acceptance. Only those below the couplet have moved up.
pub fn a_move_spares_every_other_line(
  take notebook: Notebook,
  at: Size,
  to: Size,
  turned_to: Size,
) -> ProofOnly<Bool> {
  require turned_to < notebook.poems.size
  claim result

  is_source = turned_to == notebook.open
  spec is_moved = can_move(notebook.words(), notebook.open, at, to)
  source = notebook.poem()
  before = Notebook { ..notebook, open: turned_to }.poem().verses
  notebook.move_couplet(at, to)
  after = Notebook { ..notebook, open: turned_to }.poem().verses
  prove if not is_moved or not is_source and turned_to != to { after == before }
  prove if is_moved and is_source { at < before.size and is_closed_up(before, at, after) }
  prove if is_moved and turned_to == to {
    at < source.verses.size and is_added(before, source.couplet_at(at), after, source.prosody)
  }

  proof_only(
    every index in 0..before.size {
      if not is_moved or not is_source or index / 2 < at / 2 {
        before[index].line.text.is_blank() or after.get(index) == before[index]
      } else {
        index / 2 == at / 2 or after.get(index - 2) == before[index]
      }
    }
  )
}

// Between them, the two poems have any line with words, and with its answers, as often as before.
pub fn a_move_loses_and_copies_nothing(
  take notebook: Notebook,
  at: Size,
  to: Size,
  line: Line,
) -> ProofOnly<Bool> {
  require not line.text.is_blank()
  claim result

  spec is_moved = can_move(notebook.words(), notebook.open, at, to)
  (source, target) = (notebook.poem(), verses_of(notebook, to))
  notebook.move_couplet(at, to)
  (left, grown) = (notebook.poem().verses, verses_of(notebook, to))

  prove if is_moved {
    is_added(target, source.couplet_at(at), grown, source.prosody)
  }

  prove if is_moved {
    copies(line, left) == copies(line, source.verses) - copies(line, source.couplet_at(at))
  } by {
    closing_up_takes_just_the_couplet(line, source.verses, at, left)
  }

  prove if is_moved {
    copies(line, grown) == copies(line, target) + copies(line, source.couplet_at(at))
  } by {
    adding_brings_just_the_couplet(line, target, source.couplet_at(at), grown, source.prosody)
  }

  proof_only(
    copies(line, left) + copies(line, grown) == copies(line, source.verses) + copies(line, target)
  )
}

// Past the last poem, it's a new one.
fn verses_of(notebook: Notebook, index: Size) -> List<Verse> {
  Notebook {
    ..notebook,
    poems: [notebook.poems.get(index) else SavedPoem {}],
    open: 0,
  }.poem().verses
}

spec fn copies(line: Line, verses: [Verse]) -> Int { verses.count(verse => verse.line == line) }

proof fn closing_up_takes_just_the_couplet(line: Line, before: [Verse], at: Size, after: [Verse]) {
  require not line.text.is_blank(), at < before.size, is_closed_up(before, at, after)

  spec (start, end) = (at / 2 * 2, min(at / 2 * 2 + 2, before.size))
  claim copies(line, after) == copies(line, before) - copies(line, before[start..end])

  prove before == before[..start] + before[start..end] + before[end..]
}

proof fn adding_brings_just_the_couplet(
  line: Line,
  before: [Verse],
  couplet: [Verse],
  after: [Verse],
  prosody: Prosody,
) {
  require not line.text.is_blank(), is_added(before, couplet, after, prosody)
  claim copies(line, after) == copies(line, before) + copies(line, couplet)

  start = after.size - couplet.size
  copies_in_the_same_places(line, before, after[..start])
  copies_in_the_same_places(line, couplet, after[start..])
}

proof fn copies_in_the_same_places(line: Line, one: [Verse], other: [Verse]) {
  require every at in 0..max(one.size, other.size) {
    (one.get(at)?.line == line) == (other.get(at)?.line == line)
  }

  decreases one.size + other.size
  claim copies(line, one) == copies(line, other)

  last = max(one.size, other.size) - 1
  if last >= 0 {
    copies_in_the_same_places(line, one[..min(one.size, last)], other[..min(other.size, last)])
  }
}

proof fn count_kept(before: [Verse], after: [Verse]) {
  require stay_accepted(before, after)
  decreases before.size
  claim before.count(verse => verse.is_accepted) <= after.count(verse => verse.is_accepted)

  if not before.is_empty() {
    count_kept(before[..before.size - 1], after[..after.size - 1])
  }
}

// Her meters, with their names and order, and her allowances open just as they were saved.
pub fn the_list_opens_as_saved(take notebook: Notebook, prosody: Prosody) -> Bool {
  claim result

  notebook.set_prosody(prosody)
  notebook.prosody() == prosody
}

spec fn is_narrower(said: [Sound], open: [Sound]) -> Bool {
  said.size == open.size and every at in 0..said.size {
    said[at].when_short == open[at].when_short
      and every length in said[at].lengths { open[at].lengths.has(length) }
  }
}

proof fn narrowing_adds_no_meter(
  said: [Sound],
  open: [Sound],
  places: [Place],
  allowed: [Allowance],
) {
  require is_narrower(said, open)
  claim if can_scan(said, places, allowed, 0) { can_scan(open, places, allowed, 0) }

  prove every placings: List<Placing> {
    if accounts_for(placings, said, places, allowed, 0) {
      accounts_for(placings, open, places, allowed, 0)
    }
  } by {
    narrowing_adds_no_reading(placings, said, open, places, allowed, 0)
  }
}

proof fn narrowing_adds_no_reading(
  placings: [Placing],
  said: [Sound],
  open: [Sound],
  places: [Place],
  allowed: [Allowance],
  start: Int,
) {
  require is_narrower(said, open), accounts_for(placings, said, places, allowed, start)
  decreases said.size
  claim accounts_for(placings, open, places, allowed, start)

  if not said.is_empty() {
    narrowing_adds_no_reading(
      placings[1..],
      said[1..],
      open[1..],
      places,
      allowed,
      placings[0].end(),
    )
  }
}
