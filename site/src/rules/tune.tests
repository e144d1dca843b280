import ./chart { chart }
import ./line { Line }
import ./pattern
import ./repair { align }

fn times(voice: Voice) -> List<Int> {
  (line, places) = (Line("dil dil na"), pattern.parse("- = // - ="))
  notes_of(chart(line, places, align(line.sounds, places, []).steps), voice)
    .map(note => note.time().ms())
}

expect times(:line) == [380, 760, 190]
expect times(:pattern) == [190, 760, 190, 380]
