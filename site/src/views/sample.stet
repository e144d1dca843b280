// A few syllables, each under the lengths that it may have.
import ../rules/chart { weights_in }
import ../rules/line { Line }
import ./marks { Marks }

pub view Sample(line: Line) {
  <div class="sample">
    for syllable in line.syllables key syllable.from {
      lengths = syllable.sound.lengths
      <span
        class="syllable"
        class.ends-word={syllable.ends_word}
        role="img"
        aria-label="{syllable.text}: {lengths.map(length => length.label).join(" or ")}"
      >
        for length in lengths { <Marks weights={weights_in(length)}/> }
        <span class="verse">{syllable.text}</span>
      </span>
    }
  </div>
}
