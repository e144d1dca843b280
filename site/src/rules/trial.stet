// Hears a line under one set of tweaks after another. A long line has over 100,000 such sets, which
// are far too many to read and scan afresh.
import ./ear { Ear, Reach }
import ./line { Line }
import ./script { Script }
import ./sound { Sound }
import ./tweak { Tweak, ways_with }
import ./ways { Way }
import ./words { headword, typed_words }

// A line has a slot for each vowel, since no tweak changes how many there are. The silent i of
// duniya has a slot with no sound, which a tweak may fill.
data Slot { text: Text = "", sound: Sound? = none }

// A slot's sound depends only on the tweaks that are `near` it, which alter it or the next slot on
// either side. So the line is only read under the few sets of tweaks that are near one another.
pub type Trial {
  line: Line,
  ways: List<Way>,
  tweaks: List<Tweak>,
  near: List<List<Size>> = [],
  readings: Map<List<Size>, List<Slot>> = Map(),
}

pub fn Trial.new(line: Line, ways: [Way], tweaks: [Tweak]) -> Trial {
  var trial = Trial { line, ways, tweaks }
  plain = slots_of(line)
  trial.near = List.filled(plain.size, [])
  trial.readings[[]] = plain
  words = Set.of(typed_words(line.text).map(word => headword(word.text)))
  for index, tweak in tweaks {
    if not words.has(headword(tweak.word)) { continue }
    tweaked = trial.read_with([index])
    for at in 0..plain.size {
      (from, to) = (max(at - 1, 0), min(at + 2, plain.size))
      if tweaked[from..to] != plain[from..to] { trial.near[at].push(index) }
    }

    trial.readings[[index]] = tweaked
  }

  trial
}

fn Trial.read_with(self, chosen: [Size]) -> List<Slot> {
  ways = ways_with(chosen.map(index => @tweaks[index])) + @ways
  slots_of(@line.reread(Script(@line.text, ways: ways, as_spelled: @line.script.as_spelled)))
}

fn slots_of(line: Line) -> List<Slot> {
  var slots = List<Slot>()
  for at, syllable in line.syllables {
    slots.push(Slot { text: headword(syllable.text), sound: line.sounds[at] })
    if syllable.has_silent_i { slots.push(Slot {}) }
  }

  slots
}

pub fn Trial.size(self) -> Size { @near.size }

// The first slot that this tweak or a later one may alter.
pub fn Trial.first_altered_from(self, tweak: Size) -> Size {
  @near.find_where(near => near.last() is some(last) and last >= tweak) else @near.size
}

// Where the slots from `from` up to `to` lead, under the chosen tweaks.
pub fn Trial.hear(
  edit self,
  edit ear: Ear,
  start: Reach,
  chosen: [Size],
  from: Size,
  to: Size,
) -> Reach {
  var reach = start
  for at in from..to {
    if reach.is_lost { break }
    near = chosen.filter(index => @near[at].has(index))
    if not @readings.has(near) { @readings[near] = @read_with(near) }
    if @readings[near][at].sound is some(sound) { reach = ear.step(reach, sound) }
  }

  reach
}
