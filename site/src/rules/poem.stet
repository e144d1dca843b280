// A poem's meter isn't stored. It's whichever of the listed meters fit every accepted line, and
// there's always at least one.
import ./couplets { couplet_end, couplet_start, starts_couplet }
import ./edits { edited }
import ./line { Answer, Line }
import ./older_saves { Uncorrected, uncorrected_among }
import ./prosody { Meter, Prosody, fits }
import ./scansion { can_scan }
import ./script { Script }
import ./sound { Length }
import ./ways { Way }

pub data Verse { line: Line, is_accepted: Bool = false }

pub type Poem {
  pub readonly prosody: Prosody,
  pub readonly ways: List<Way>,
  pub readonly verses: List<Verse>,
}
  claim is_in_one_meter(@verses, @prosody)
  // Its lines are read by her ways, and by no others.
  claim follow(@verses, @ways)

pub spec fn follow(verses: [Verse], ways: [Way]) -> Bool {
  every verse in verses { verse.line.script.follows(ways) }
}

pub spec fn is_in_one_meter(verses: [Verse], prosody: Prosody) -> Bool {
  (every verse in verses { not verse.is_accepted })
    or any meter in prosody.meters { fits_accepted(meter, verses, prosody) }
}

pub spec fn fits_accepted(meter: Meter, verses: [Verse], prosody: Prosody) -> Bool {
  every verse in verses {
    if verse.is_accepted {
      can_scan(verse.line.sounds, meter.places, prosody.allowed, 0)
    }
  }
}

// If any line is still accepted, one of the meters that the poem had still fits them all.
pub spec fn keeps_a_meter(before: [Verse], after: [Verse], prosody: Prosody) -> Bool {
  (every verse in after { not verse.is_accepted }) or any meter in prosody.meters {
    fits_accepted(meter, before, prosody) and fits_accepted(meter, after, prosody)
  }
}

pub spec fn kept_by(meter: Meter, verses: [Verse], prosody: Prosody) -> Int {
  verses.count(verse => {
    verse.is_accepted and can_scan(verse.line.sounds, meter.places, prosody.allowed, 0)
  })
}

pub spec fn words(verses: [Verse]) -> [Text] { verses.map(verse => verse.line.text) }

// The list may have changed since these lines were accepted. The meter that fits most of them is
// kept, and those that it doesn't fit are opened again.
pub fn Poem.new(prosody: Prosody, verses: [Verse], ways: [Way] = []) -> Poem {
  proved require follow(verses, ways)
  claim result.prosody == prosody and result.ways == ways and words(result.verses) == words(verses)
  claim every at in 0..verses.size {
    if result.verses[at].is_accepted { verses[at].is_accepted }
  }

  claim if is_in_one_meter(verses, prosody) { result.verses == verses }

  // Her answers stay too, and no listed meter would have kept more of the lines accepted.
  claim every at in 0..verses.size { result.verses[at].line == verses[at].line }
  claim every meter in prosody.meters {
    kept_by(meter, verses, prosody) <= result.verses.count(verse => verse.is_accepted)
  }

  if prosody.meters.any(meter => holds_all(verses, meter, prosody)) {
    return Poem { prosody, ways, verses }
  }

  best = best_meter(verses, prosody)
  settled = verses.map(verse => {
    Verse { line: verse.line, is_accepted: best is some(meter) and holds(verse, meter, prosody) }
  })

  prove if best is some(meter) {
    settled.count(verse => verse.is_accepted) == kept_by(meter, verses, prosody)
  }

  Poem { prosody, ways, verses: settled }
}

// The same, but only these of the listed meters can keep a line accepted.
pub fn Poem.in_one_of(meters: [Meter], prosody: Prosody, verses: [Verse], ways: [Way]) -> Poem {
  proved require follow(verses, ways) and every meter in meters { prosody.meters.has(meter) }

  Poem { prosody, ways, verses: Poem(Prosody { ..prosody, meters }, verses, ways: ways).verses }
}

// The poem once the list has become this one.
pub fn Poem.relisted(self, prosody: Prosody) -> Poem { Poem(prosody, @verses, ways: @ways) }

// The poem once her ways have become these.
pub fn Poem.retaught(self, ways: [Way]) -> Poem {
  spec verses = reread(@verses, ways)
  claim result.prosody == @prosody and result.ways == ways
  claim words(result.verses) == words(@verses)
  claim every at in 0..@verses.size {
    result.verses[at].line == verses[at].line
      and if result.verses[at].is_accepted { @verses[at].is_accepted }
  }

  // None of the meters that it had would have kept more of its lines accepted.
  claim every meter in @meters() {
    kept_by(meter, verses, @prosody) <= result.verses.count(verse => verse.is_accepted)
  }

  // Her ways never move it to another meter.
  claim keeps_a_meter(@verses, result.verses, @prosody)

  Poem.in_one_of(@meters(), @prosody, reread(@verses, ways), ways)
}

pub fn reread(verses: [Verse], ways: [Way]) -> List<Verse> {
  claim follow(result, ways) and result.size == verses.size
  claim every at, verse in verses {
    result[at].is_accepted == verse.is_accepted
      and result[at].line == verse.line.reread(
        Script(verse.line.text, ways: ways, as_spelled: verse.line.script.as_spelled)
      )
  }

  verses.map(verse => {
    script = Script(verse.line.text, ways: ways, as_spelled: verse.line.script.as_spelled)
    Verse { ..verse, line: verse.line.reread(script) }
  })
}

fn best_meter(verses: [Verse], prosody: Prosody) -> Meter? {
  claim if result is some(best) {
    prosody.meters.has(best) and every meter in prosody.meters {
      kept_by(meter, verses, prosody) <= kept_by(best, verses, prosody)
    }
  } else {
    prosody.meters.is_empty()
  }

  prosody.meters.max_by(meter => support_for(meter, verses, prosody))
}

// The best meter keeps the most lines accepted. Any tie is broken for the sake of older saves, even
// after a change to the list, since a line doesn't say when it was accepted.
pub data Support { kept: Int, tie_break: Uncorrected }

Support is Ordered

pub fn support_for(meter: Meter, verses: [Verse], prosody: Prosody) -> Support {
  claim result.kept == kept_by(meter, verses, prosody)

  held = verses.filter(verse => holds(verse, meter, prosody))
  Support { kept: held.size, tie_break: uncorrected_among(held) }
}

fn holds(verse: Verse, meter: Meter, prosody: Prosody) -> Bool {
  claim result
    == (verse.is_accepted and can_scan(verse.line.sounds, meter.places, prosody.allowed, 0))

  verse.is_accepted and fits(verse.line.sounds, meter, prosody.allowed)
}

fn holds_all(verses: [Verse], meter: Meter, prosody: Prosody) -> Bool {
  claim result == fits_accepted(meter, verses, prosody)

  verses.all(verse => not verse.is_accepted or holds(verse, meter, prosody))
}

pub fn Poem.has_meter(self) -> Bool { @verses.any(verse => verse.is_accepted) }

// The meters that the poem may be in. Until a line is accepted, that's all of them.
pub fn Poem.meters(self) -> List<Meter> {
  claim every meter: Meter {
    result.has(meter) == (@prosody.meters.has(meter) and fits_accepted(meter, @verses, @prosody))
  }

  @prosody.meters.filter(meter => holds_all(@verses, meter, @prosody))
}

// Returns false if none of the poem's meters fits the line.
pub fn Poem.accept(edit self, at: Size) -> Bool {
  require at < @verses.size
  spec sounds = old @verses[at].line.sounds
  claim @prosody == old @prosody and @ways == old @ways
  claim result == any meter in old @meters() { can_scan(sounds, meter.places, @prosody.allowed, 0) }
  claim if result {
    @verses
      == (old @verses).with_item_at(at, Verse { line: old @verses[at].line, is_accepted: true })
  } else {
    identical(self, old self)
  }

  if not @meters().any(meter => fits(@verses[at].line.sounds, meter, @prosody.allowed)) {
    return false
  }

  @verses[at].is_accepted = true
  true
}

pub fn Poem.reopen(edit self, at: Size) {
  require at < @verses.size
  claim words(@verses) == words(old @verses) and @prosody == old @prosody and @ways == old @ways
  claim @verses == (old @verses).with_item_at(at, Verse { line: old @verses[at].line })

  @verses[at].is_accepted = false
}

// An accepted line stays accepted if it still fits when it's said this way.
pub fn Poem.answer(edit self, at: Size, syllable: Int, length: Length?) {
  require at < @verses.size
  claim words(@verses) == words(old @verses)

  // The answer goes to that syllable of that line, and nothing else changes.
  claim @verses[at].line == (old @verses[at].line).answered(syllable, length)
  claim @verses == (old @verses).with_item_at(at, @verses[at])
    and @prosody == old @prosody
    and @ways == old @ways
  claim @verses[at].is_accepted
    == (old @verses[at].is_accepted and any meter in @prosody.meters {
      fits_accepted(meter, @verses, @prosody)
        and can_scan(@verses[at].line.sounds, meter.places, @prosody.allowed, 0)
    })

  was_accepted = @verses[at].is_accepted
  @verses[at] = Verse { line: @verses[at].line.answered(syllable, length) }
  if was_accepted { _ = @accept(at) }
}

// Has one taught word read as it's spelled, or her way again. An accepted line stays accepted if it
// still fits one of the meters that the poem had.
pub fn Poem.switch_word(edit self, at: Size, from: Size, is_as_spelled: Bool) {
  require at < @verses.size
  spec was = old @verses[at]
  claim words(@verses) == words(old @verses)
  claim @verses == (old @verses).with_item_at(at, @verses[at])
    and @prosody == old @prosody
    and @ways == old @ways
  claim @verses[at].line == was.line.reread(was.line.script.switched(from, is_as_spelled))
  claim @verses[at].is_accepted
    == (was.is_accepted and any meter in old @meters() {
      can_scan(@verses[at].line.sounds, meter.places, @prosody.allowed, 0)
    })

  // So it never moves the poem to another meter.
  claim keeps_a_meter(old @verses, @verses, @prosody)

  line = @verses[at].line.reread(@verses[at].line.script.switched(from, is_as_spelled))
  is_accepted =
    @verses[at].is_accepted and @meters().any(meter => fits(line.sounds, meter, @prosody.allowed))
  @verses[at] = Verse { line, is_accepted }
}

// This is the only way in which a line's words change, and they become just what she typed, which
// may be several lines. Returns the answers that she has to be told are ruled out.
pub fn Poem.rewrite(
  edit self,
  at: Size,
  texts: [Str],
  after_caret: Size = 0,
) -> ignorable List<Answer> {
  require at < @verses.size, not texts.is_empty()
  spec before = old @verses
  spec end = at + texts.size
  claim words(@verses) == words(before)[..at] + texts + words(before)[at + 1..]

  // Only that line is reopened, and only if its words have changed. If she has only pasted above or
  // below it, the new ones go round it.
  claim @verses[..at] == before[..at] and @verses[end..] == before[at + 1..]
  claim @prosody == old @prosody and @ways == old @ways
  claim every offset in 0..texts.size {
    if texts.find(before[at].line.text) == offset {
      @verses[at + offset] == before[at]
    } else {
      not @verses[at + offset].is_accepted
    }
  }

  made = edited(@verses[at].line, texts, ways: @ways, after_caret: after_caret)
  var written = made.lines.map(line => Verse { line })
  if texts.find(@verses[at].line.text) is some(own) { written[own] = @verses[at] }
  @verses = @verses[..at] + written + @verses[at + 1..]
  made.ruled_out
}

pub fn Poem.add_empty_line(edit self) {
  spec last = (old @verses).size
  claim words(@verses) == words(old @verses) + [""]
  claim @verses[..last] == old @verses and @prosody == old @prosody and @ways == old @ways
  claim not @verses[last].is_accepted

  @verses.push(Verse { line: Line("", ways: @ways) })
}

pub fn Poem.remove(edit self, at: Size) {
  require at < @verses.size
  claim @verses == (old @verses).without(at) and @prosody == old @prosody and @ways == old @ways

  _ = @verses.remove(at)
}

// The couplet that holds this line.
pub fn Poem.couplet_at(self, at: Size) -> [Verse] {
  require at < @verses.size
  claim result == @verses[at / 2 * 2..min(at / 2 * 2 + 2, @verses.size)]

  @verses[couplet_start(at)..couplet_end(at, @verses.size)]
}

pub fn has_words(verses: [Verse]) -> Bool {
  claim result == any text in words(verses) { not is_empty_line(text) }

  verses.any(verse => not verse.line.text.is_blank())
}

pub spec fn is_empty_line(text: [u8]) -> Bool {
  every point in utf8_chars(text) { is_blank_char(point) }
}

// There's always a line left to type in.
pub fn Poem.remove_couplet(edit self, at: Size) {
  require at < @verses.size
  claim @prosody == old @prosody and @ways == old @ways
  claim is_closed_up(old @verses, at, @verses)

  @verses.remove_range(couplet_start(at), couplet_end(at, @verses.size))
  if @verses.is_empty() { @add_empty_line() }
}

// The couplet that held this line has gone, and all the rest are as they were.
pub spec fn is_closed_up(before: [Verse], at: Size, after: [Verse]) -> Bool {
  require at < before.size

  left = before[..at / 2 * 2] + before[min(at / 2 * 2 + 2, before.size)..]
  if left.is_empty() { words(after) == [""] and not after[0].is_accepted } else { after == left }
}

// Puts a couplet after the last words, so that it begins on an odd line. The poem's own lines have
// set its meter, so it's the newcomers that are reopened if they don't fit.
pub fn Poem.add_couplet(edit self, couplet: [Verse]) {
  proved require follow(couplet, @ways)
  claim @prosody == old @prosody and @ways == old @ways
  claim ends_with_couplet(words(old @verses), words(couplet), words(@verses))
  claim is_added(old @verses, couplet, @verses, @prosody)

  // She needn't accept it again if one of the poem's meters fits what she had accepted of it.
  claim every meter in old @meters() {
    if fits_accepted(meter, couplet, @prosody) { @verses[@verses.size - couplet.size..] == couplet }
  }

  @verses.truncate(written_size(@verses))
  if not starts_couplet(@verses.size) { @add_empty_line() }

  spec above = @verses
  for index, verse in couplet {
    invariant @prosody == old @prosody and @ways == old @ways
    invariant @verses.size == above.size + index and @verses[..above.size] == above
    invariant every at in 0..index { has_arrived(couplet[at], @verses, above.size + at, @prosody) }
    invariant every meter in old @meters() {
      if fits_accepted(meter, couplet, @prosody) {
        fits_accepted(meter, @verses, @prosody) and @verses[above.size..] == couplet[..index]
      }
    }

    @verses.push(Verse { line: verse.line })
    if verse.is_accepted { _ = @accept(@verses.size - 1) }
  }
}

// The couplet begins on an odd line. Above it is the poem as far as its last words, and at most one
// empty line.
pub spec fn ends_with_couplet(before: [Text], couplet: [Text], after: [Text]) -> Bool {
  start = after.size - couplet.size
  if start < 0 or start % 2 == 1 or after[start..] != couplet { return false }
  kept = if start > 0 and after[start - 1] == "" { start - 1 } else { start }
  kept <= before.size
    and after[..kept] == before[..kept]
    and (kept == 0 or not is_empty_line(before[kept - 1]))
    and every text in before[kept..] { is_empty_line(text) }
}

// Each line with words is as it was, and the couplet ends the poem. Any other line is empty.
pub spec fn is_added(before: [Verse], couplet: [Verse], after: [Verse], prosody: Prosody) -> Bool {
  start = after.size - couplet.size
  start >= 0
    and (every at, verse in before {
      verse.line.text.is_blank() or at < start and after[at] == verse
    })
    and (every at in 0..start {
      before.get(at) == after[at] or after[at].line.text == "" and not after[at].is_accepted
    })
    and every at, verse in couplet { has_arrived(verse, after, start + at, prosody) }
}

// The line is at this place, with its answers. It's still accepted just if some meter fits both it
// and the accepted lines above it.
spec fn has_arrived(verse: Verse, verses: [Verse], at: Int, prosody: Prosody) -> Bool {
  0 <= at < verses.size
    and verses[at].line == verse.line
    and verses[at].is_accepted
      == (verse.is_accepted and any meter in prosody.meters {
        fits_accepted(meter, verses[..at], prosody)
          and can_scan(verse.line.sounds, meter.places, prosody.allowed, 0)
      })
}

// How many lines there are, without the empty ones at the end.
fn written_size(verses: [Verse]) -> Size {
  verses.find_last_where(verse => not verse.line.text.is_blank()).map(last => last + 1) else 0
}

// How many accepted lines would be opened again if the list became this one.
pub fn Poem.reopened_by(self, prosody: Prosody) -> Int {
  @verses.count(verse => verse.is_accepted)
    - @relisted(prosody).verses.count(verse => verse.is_accepted)
}
