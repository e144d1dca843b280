// Sets a line out in feet, with a tile for each beat. Poets call this taqtee.
import ./allowance { Allowance }
import ./feet { foot_at, foot_name, split_into_feet }
import ./letters { without_final_dividers }
import ./line { Line }
import ./pattern { Place, Weight }
import ./repair { Fault, Step }
import ./scansion { Placing, Seat }
import ./sound { Length }

// `said` is what's heard, and `wanted` is what the pattern has there. A tile for a place that the
// line leaves empty has no syllable, and nothing is said in it.
pub data Tile {
  text: Text = "",
  syllable: Size? = none,
  said: List<Weight> = [],
  wanted: List<Weight>,
  allowance: Allowance? = none,
  fault: Fault? = none,
  ends_word: Bool = false,
}

pub data Foot { name: Text, tiles: List<Tile>, is_before_pause: Bool }

// The steps of a line that scans, in the form that a repair has.
pub fn steps_of(placings: [Placing]) -> List<Step> {
  List.filled_by(placings.size, at => {
    Step {
      move: :fits(placings[at]),
      syllable: at,
      from: placings[at].head.from,
      to: placings[at].end(),
    }
  })
}

pub fn chart(line: Line, places: [Place], steps: [Step]) -> List<Foot> {
  tiles = steps.flat_map(step => tiles_of(step, line, places))
  var feet = List<Foot>()
  for index, own_places in split_into_feet(places) {
    own = tiles.filter(((place, _)) => foot_at(places, place) == index).map(((_, tile)) => tile)
    if own.is_empty() { continue }
    is_before_pause = own_places.last()?.ending == :pause
    feet.push(Foot { name: name_for(own, own_places), tiles: own, is_before_pause })
  }

  feet
}

// A sound foot is named as it's said, since an allowance may change its name.
fn name_for(tiles: [Tile], places: [Place]) -> Text {
  if tiles.any(tile => tile.fault is not none) { return foot_name(weights_of(places)) }
  foot_name(tiles.filter(tile => not tile.wanted.is_empty()).flat_map(tile => tile.said))
}

// Each tile comes with the place whose foot it belongs in.
fn tiles_of(step: Step, line: Line, places: [Place]) -> List<(Size, Tile)> {
  match step.move {
    :fits(placing) => seated_tiles(placing, step.syllable, line, places)
    :fault(:missing | :unfinished) => List.filled_by(step.to - step.from, offset => {
      at = step.from + offset
      (at, Tile { wanted: [places[at].kind.weight], fault: step.fault() })
    })
    :fault(fault) => {
      syllable = line.syllables[step.syllable]
      tile = Tile {
        text: syllable.text,
        syllable: step.syllable,
        said: weights_in(line.sounds[step.syllable].lengths.first() else :long),
        wanted: weights_of(places[step.from..step.to]),
        fault,
        ends_word: syllable.ends_word,
      }

      [(home(step.from, step.to), tile)]
    }
  }
}

fn seated_tiles(placing: Placing, at: Size, line: Line, places: [Place]) -> List<(Size, Tile)> {
  syllable = line.syllables[at]
  (text, ends_word) = (syllable.text, syllable.ends_word)
  tail = placing.tail else return [seated_tile(placing.head, text, at, ends_word, places)]
  [
    seated_tile(placing.head, without_final_dividers(text[..syllable.tail_at]), at, false, places),
    seated_tile(tail, text[syllable.tail_at..], at, ends_word, places),
  ]
}

fn seated_tile(
  seat: Seat,
  text: Str,
  syllable: Size,
  ends_word: Bool,
  places: [Place],
) -> (Size, Tile) {
  said = if seat.allowance == :long_ending { Weight.long } else { seat.beat.weight }
  wanted = weights_of(places[seat.from..seat.to])
  (
    home(seat.from, seat.to),
    Tile { text, syllable, said: [said], wanted, allowance: seat.allowance, ends_word },
  )
}

// A beat that fills no place stays with the one before it.
pub fn home(from: Size, to: Size) -> Size {
  if from == to { max(from - 1, 0) } else { from }
}

pub fn weights_of(places: [Place]) -> List<Weight> { places.map(place => place.kind.weight) }

pub fn weights_in(length: Length) -> List<Weight> {
  match length {
    :short => [:short]
    :long => [:long]
    :overlong => [:long, :short]
  }
}
