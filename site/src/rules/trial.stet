// Hears a line under one set of tweaks after another. A long line has over 100,000 such sets, which
// are far too many to read and scan afresh.
import ./ear { Ear, Reach }
import ./line { Line }
import ./script { Script }
import ./sound { Length, Sound }
import ./tweak { Tweak, ways_with }
import ./ways { Way }
import ./words { headword }

// A line has a slot for each vowel, since no tweak changes how many there are. The silent i of
// duniya has a slot with no sound, which a tweak may fill.
data Slot { text: Text = "", sound: Sound? = none }

// `answers` has her answer for each slot, which its sound leaves out.
data Reading { slots: List<Slot> = [], answers: List<Length?> = [] }

// A slot's sound depends only on the tweaks that are `near` it, which alter it or the next slot on
// either side. So the line is only read under the few sets of tweaks that are near one another. Her
// answer for a slot is `dropped_by` any tweak of its word, however far away.
pub type Trial {
  line: Line,
  ways: List<Way>,
  tweaks: List<Tweak>,
  plain: Reading,
  near: List<List<Size>>,
  dropped_by: List<List<Size>>,
  readings: Map<List<Size>, Reading> = Map(),
}

pub fn Trial.new(line: Line, ways: [Way], tweaks: [Tweak]) -> Trial {
  plain = reading_of(line)
  nothing = List.filled(plain.slots.size, List<Size>())
  Trial { line, ways, tweaks, plain, near: nothing, dropped_by: nothing }
}

// Finds what one tweak does by itself, which has to be known before the line is heard under it.
pub fn Trial.learn(edit self, tweak: Size) {
  if @readings.has([tweak]) { return }

  tweaked = @read_with([tweak])
  for at in 0..@size() {
    (from, to) = (max(at - 1, 0), min(at + 2, @size()))
    if tweaked.slots[from..to] != @plain.slots[from..to] { @near[at].push(tweak) }
    if tweaked.answers[at] != @plain.answers[at] { @dropped_by[at].push(tweak) }
  }

  @readings[[tweak]] = tweaked
}

fn Trial.read_with(self, chosen: [Size]) -> Reading {
  ways = ways_with(chosen.map(index => @tweaks[index])) + @ways
  reading_of(@line.reread(Script(@line.text, ways: ways, as_spelled: @line.script.as_spelled)))
}

fn reading_of(line: Line) -> Reading {
  var reading = Reading {}
  for at, syllable in line.syllables {
    reading.slots.push(Slot { text: headword(syllable.text), sound: syllable.sound })
    reading.answers.push(line.answer_at(at))
    if syllable.has_silent_i {
      reading.slots.push(Slot {})
      reading.answers.push(none)
    }
  }

  reading
}

pub fn Trial.size(self) -> Size { @near.size }

// The first slot that this tweak or a later one may alter, once they've all been learned.
pub fn Trial.first_altered_from(self, tweak: Size) -> Size {
  @near.find_where(near => near.any(other => other >= tweak)) else @near.size
}

// Where the slots from `from` up to `to` lead, under the chosen tweaks.
pub fn Trial.hear(
  edit self,
  edit ear: Ear,
  start: Reach,
  chosen: [Size],
  from: Size,
  to: Size,
) -> Reach {
  var reach = start
  for at in from..to {
    if reach.is_lost { break }
    near = chosen.filter(index => @near[at].has(index))
    if not @readings.has(near) { @readings[near] = @read_with(near) }
    sound = @readings[near].slots[at].sound else continue
    reach = if @plain.answers[at] is some(length)
        and not chosen.any(it => @dropped_by[at].has(it)) {
      ear.step(reach, Sound { ..sound, lengths: [length] })
    } else {
      ear.step(reach, sound)
    }
  }

  reach
}
