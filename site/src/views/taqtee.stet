// Draws a line in feet, each under an arch, with a tile for every beat.
import ../rules/chart { Foot, Tile }
import ./marks { Marks, in_words }

// A line that's only being compared with a pattern has differences, and not faults.
pub view Taqtee(feet: [Foot], is_comparison: Bool = false) {
  <ol class="taqtee" class.comparison={is_comparison} aria-label="The line in feet">
    for index, foot in feet key index {
      <li class="foot" class.before-pause={foot.is_before_pause}>
        <span class="foot-name">{foot.name}</span>
        <div class="beats">
          for at, tile in foot.tiles key at { <Beat tile={tile}/> }
        </div>
      </li>
    }
  </ol>
}

view Beat(tile: Tile) {
  weights = if tile.said.is_empty() { tile.wanted } else { tile.said }

  <div
    class="beat {tile.fault?.name else "sound"}"
    class.long={weights.has(:long)}
    class.allowed={tile.allowance is not none}
    class.uncounted={tile.fault is none and tile.wanted.is_empty()}
    class.ends-word={tile.ends_word}
  >
    <span class="tile" role="img" aria-label={describe(tile)}>
      <Marks weights={weights}/>
      <span class="verse">{tile.text}</span>
    </span>
    <small aria-hidden="true">{caption(tile)}</small>
  </div>
}

fn caption(tile: Tile) -> Text {
  match tile.fault {
    some(:misfit) => "needs {in_words(tile.wanted)}"
    some(:extra) => "extra"
    some(:missing) => "gap"
    some(:unfinished) => ""
    none => if tile.allowance is none { "" } else { "allowed" }
  }
}

fn describe(tile: Tile) -> Text {
  if tile.syllable is none { return "empty {in_words(tile.wanted)} place" }
  ["{tile.text} {in_words(tile.said)}", caption(tile)]
    .filter(part => not part.is_empty())
    .join(", ")
}
