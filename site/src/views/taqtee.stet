// Draws a line in feet, each under an arch, with a tile for every beat.
import widgets/menus
import ../rules/chart { Foot, Tile }
import ../rules/line { Line }
import ../rules/pattern { Weight }
import ../rules/sound { Length }
import ../rules/syllable { Syllable }
import ../rules/wording { in_words, manner }
import ../state
import ./drum { Drum }
import ./marks { Marks }

// A line that's only being compared with a pattern has differences, and not faults.
pub view Taqtee(line: Line, feet: [Foot], asked: Size? = none, is_comparison: Bool = false) {
  var lit: (Size, Size)? = none

  <div class="stage">
    <ol class="taqtee" class.comparison={is_comparison} aria-label="The line in feet">
      for index, foot in feet key index {
        <li class="foot" class.before-pause={foot.is_before_pause}>
          <span class="foot-name">{foot.name}</span>
          <div class="beats">
            for at, tile in foot.tiles key at {
              <Beat
                line={line}
                tile={tile}
                is_asked={asked is not none and tile.syllable == asked}
                is_lit={@lit == (index, at)}
              />
            }
          </div>
        </li>
      }
    </ol>
    <Drum feet={feet} lit={edit @lit}/>
  </div>
}

view Beat(line: Line, tile: Tile, is_asked: Bool, is_lit: Bool) {
  <div
    class="beat {tile.fault?.name else "sound"}"
    class.long={shown_weights(tile).has(:long)}
    class.allowed={tile.allowance is not none}
    class.uncounted={tile.fault is none and tile.wanted.is_empty()}
    class.ends-word={tile.ends_word}
    class.asked={is_asked}
    class.lit={is_lit}
  >
    if tile.syllable is some(at)
        and line.syllables.get(at) is some(syllable)
        and syllable.doubt is not none {
      <DoubtfulTile tile={tile} syllable={syllable} at={at} answer={line.answer_at(at)}/>
    } else {
      <span class="tile" role="img" aria-label={describe(tile)}><Face tile={tile}/></span>
    }
    <small aria-hidden="true">{caption(tile)}</small>
  </div>
}

// She can say how any doubtful syllable is spoken, and not only one that she's asked about.
view DoubtfulTile(tile: Tile, syllable: Syllable, at: Size, answer: Length?) {
  <menus.Menu
    class="plain tile doubtful"
    class.answered={answer is not none}
    aria-label={describe(tile)}
  >
    view label() { <Face tile={tile}/> }
    for length in syllable.sound.lengths {
      <menus.RadioItem checked={answer == length} on.click={state.answer(at, length)}>
        "I say it {manner(syllable, length).lower_ascii()} ({length.label})"
      </menus.RadioItem>
    }
    <menus.RadioItem checked={answer is none} on.click={state.answer(at, none)}>
      "Whichever the meter needs"
    </menus.RadioItem>
  </menus.Menu>
}

view Face(tile: Tile) {
  <Marks weights={shown_weights(tile)}/>
  <span class="verse">{tile.text}</span>
}

fn shown_weights(tile: Tile) -> List<Weight> {
  if tile.said.is_empty() { tile.wanted } else { tile.said }
}

fn caption(tile: Tile) -> Text {
  match tile.fault {
    some(:misfit) => "pattern has {in_words(tile.wanted)}"
    some(:extra) => "extra"
    some(:missing) => "gap"
    some(:unfinished) => ""
    none => if tile.allowance is none { "" } else { "allowed" }
  }
}

fn describe(tile: Tile) -> Text {
  if tile.syllable is none { return "empty {in_words(tile.wanted)} place" }
  ["{tile.text} {in_words(tile.said)}", caption(tile)]
    .filter(part => not part.is_empty())
    .join(", ")
}
