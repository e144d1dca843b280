// Guesses at ways of saying its words that would make a line scan.
import ./ear { Ear, Reach }
import ./poem { Poem }
import ./prosody { Meter, fits }
import ./scansion { can_scan }
import ./trial { Trial }
import ./tweak { Tweak, tweaks_in, ways_with }
import ./ways { Way, with_taught }

pub const max_changes = 3
pub const max_offers = 5

pub data Offer { ways: List<Way>, meters: List<Meter> }

// Once she says yes, the line scans in each of the offer's meters, which the poem had and still
// has, and every line that was accepted still is.
pub spec fn is_kept(offer: Offer, poem: Poem, at: Size) -> Bool {
  after = poem.retaught(with_taught(poem.ways, offer.ways))
  at < after.verses.size
    and not offer.meters.is_empty()
    and (every meter in offer.meters {
      poem.meters().has(meter)
        and after.meters().has(meter)
        and can_scan(after.verses[at].line.sounds, meter.places, poem.prosody.allowed, 0)
    })
    and every index, verse in poem.verses {
      after.verses.get(index)?.is_accepted == verse.is_accepted
    }
}

// Those with the fewest changes, leftmost first.
pub fn offers_for(poem: Poem, at: Size) -> List<Offer> {
  require at < poem.verses.size
  claim result.size <= 5 and every offer in result { is_kept(offer, poem, at) }

  guesses(poem, at)
    .first_items(max_offers)
    .map(ways => checked(ways, poem, at) else panic("a guess doesn't make the line scan"))
}

fn checked(ways: [Way], poem: Poem, at: Size) -> Offer? {
  require at < poem.verses.size
  claim if result is some(offer) { offer.ways == ways and is_kept(offer, poem, at) }

  after = poem.retaught(with_taught(poem.ways, ways))
  if any index, verse in poem.verses { after.verses[index].is_accepted != verse.is_accepted } {
    return none
  }

  had = poem.meters()
  meters = after.meters().filter(
    meter => had.has(meter) and fits(after.verses[at].line.sounds, meter, poem.prosody.allowed)
  )
  if meters.is_empty() { none } else { Offer { ways, meters } }
}

type Search {
  ear: Ear,
  line: Trial,
  accepted: List<Trial>,
  tweaks: Size,
  found: List<List<Size>> = [],
}

fn guesses(poem: Poem, at: Size) -> List<List<Way>> {
  line = poem.verses[at].line
  tweaks = tweaks_in(line)
  var search = Search {
    ear: Ear(poem.meters(), poem.prosody.allowed),
    line: Trial(line, poem.ways, tweaks),
    accepted: poem.verses
      .filter(verse => verse.is_accepted)
      .map(verse => Trial(verse.line, poem.ways, tweaks)),
    tweaks: tweaks.size,
  }

  for tweak in 0..tweaks.size { search.line.learn(tweak) }
  start = search.ear.start()
  for changes in 1..=max_changes {
    if search.found.is_empty() { search.add_to([], changes, 0, start) }
  }

  search.found.map(chosen => ways_with(chosen.map(index => tweaks[index])))
}

// Tries each way of adding this many later tweaks to those that are chosen. The line has been heard
// up to `from`, and is followed as far as no later tweak can alter it, to give up early.
fn Search.add_to(edit self, chosen: [Size], more: Int, from: Size, start: Reach) {
  if more == 0 { return @finish(chosen, from, start) }

  var heard = from, reach = start
  for next in (chosen.last().map(last => last + 1) else 0)..@tweaks {
    settled = @line.first_altered_from(next)
    reach = @line.hear(edit @ear, reach, chosen, heard, settled)
    heard = settled
    if reach.is_lost or @found.size == max_offers { return }
    @add_to(chosen + [next], more - 1, heard, reach)
  }
}

// Keeps the tweaks if one of the meters then fits both the line and every accepted one.
fn Search.finish(edit self, chosen: [Size], from: Size, start: Reach) {
  end = @line.hear(edit @ear, start, chosen, from, @line.size())
  var reach = @ear.next_line(end)
  if reach.is_lost { return }

  for index in 0..@accepted.size {
    edit other = @accepted[index]
    for tweak in chosen { other.learn(tweak) }
    reach = other.hear(edit @ear, reach, chosen, 0, other.size())
    reach = @ear.next_line(reach)

    // The line that rules out these tweaks is the likeliest to rule out the next.
    if reach.is_lost { return @accepted.swap(0, index) }
  }

  @found.push(chosen)
}
