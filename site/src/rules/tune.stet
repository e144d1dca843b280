// The beats that are drummed out for a line.
import ./chart { Foot }
import ./pattern { Weight }

// She can hear the line as it's said, or the pattern that it's laid along.
pub type Voice = line | pattern

// `tile` is the foot, and the tile in it, that lights up.
pub data Note {
  weight: Weight,
  tile: (Size, Size),
  starts_foot: Bool,
  is_before_pause: Bool = false,
}

const short_time = 190ms

pub fn Note.time(self) -> Duration {
  short_time * ((if @weight == :long { 2 } else { 1 }) + (if @is_before_pause { 2 } else { 0 }))
}

pub fn notes_of(feet: [Foot], voice: Voice) -> List<Note> {
  var notes = List<Note>()
  for index, foot in feet {
    first = notes.size
    for at, tile in foot.tiles {
      for weight in if voice == :line { tile.said } else { tile.wanted } {
        notes.push(Note { weight, tile: (index, at), starts_foot: notes.size == first })
      }
    }

    if foot.is_before_pause and notes.size > first { notes[notes.size - 1].is_before_pause = true }
  }

  notes
}
