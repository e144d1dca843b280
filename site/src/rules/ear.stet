// Follows a line through several meters at once, and remembers each step that it has worked out.
import ./allowance { Allowance }
import ./prosody { Meter }
import ./scan { placings }
import ./sound { Sound }

// `spots` has each meter that the syllables so far can fit, with a place in it that they lead to.
data Stage { spots: List<(Size, Size)>, next: Map<Sound, Reach> = Map() }

// How far a line has got. It means something only to the Ear that gave it.
pub type Reach { stage: Size, pub readonly is_lost: Bool }

pub type Ear {
  meters: List<Meter>,
  allowed: List<Allowance>,
  stages: List<Stage> = [],
  numbers: Map<List<(Size, Size)>, Size> = Map(),
}

pub fn Ear.new(meters: [Meter], allowed: [Allowance]) -> Ear { Ear { meters, allowed } }

pub fn Ear.start(edit self) -> Reach {
  @reach_of(List.filled_by(@meters.size, meter => (meter, 0)))
}

// Starts again, in the meters that have been filled.
pub fn Ear.next_line(edit self, reach: Reach) -> Reach {
  filled = @stages[reach.stage].spots.filter(((meter, at)) => at == @meters[meter].places.size)
  @reach_of(filled.map(((meter, _)) => (meter, 0)))
}

pub fn Ear.step(edit self, reach: Reach, sound: Sound) -> Reach {
  if @stages[reach.stage].next.get(sound) is some(known) { return known }

  spots = @stages[reach.stage].spots.flat_map(((meter, at)) => {
    placings(sound, @meters[meter].places, @allowed, at).map(placing => (meter, placing.end()))
  })

  next = @reach_of(Set.of(spots).keys().sorted())
  @stages[reach.stage].next[sound] = next
  next
}

fn Ear.reach_of(edit self, spots: [(Size, Size)]) -> Reach {
  stage = copy @numbers.get_or_insert(spots, @stages.size)
  if stage == @stages.size { @stages.push(Stage { spots }) }
  Reach { stage, is_lost: spots.is_empty() }
}
