// Lays a line along a pattern that it may not fit, with as little mending as possible, to show
// where the two part ways. It only points. It never proposes other words.
import ./allowance { Allowance }
import ./pattern { Place }
import ./scan { placings }
import ./scansion { Placing }
import ./sound { Sound }

// A misfit is a syllable of the wrong length for its place, and an extra one has no place at all.
// A missing place has no syllable, and an unfinished line stops before the pattern does.
pub type Fault = misfit | extra | missing | unfinished

pub type Move = fits(Placing) | fault(Fault)

// A step covers the places from `from` up to `to`. If it has no syllable of its own, `syllable` is
// the next one.
pub data Step { move: Move, syllable: Size, from: Size, to: Size }

pub data Alignment { steps: List<Step>, cost: Int }

pub fn Step.fault(self) -> Fault? {
  if @move is :fault(fault) { fault } else { none }
}

pub fn Step.has_syllable(self) -> Bool { @fault() is none or @fault() is some(:misfit | :extra) }

fn Step.next_syllable(self) -> Size {
  if @has_syllable() { @syllable + 1 } else { @syllable }
}

// Changing a syllable is a little easier than adding or dropping one, unless it has to go from
// overlong to short. Stopping short counts as about one fault, however much is left, since the
// line may still be being typed.
fn Step.cost(self, sounds: [Sound], places: [Place]) -> Int {
  match @move {
    :fits(_) => 0
    :fault(:misfit)
      if sounds[@syllable].lengths == [:overlong]
        and @to == @from + 1
        and places[@from].kind.weight == :short => 15
    :fault(:misfit) => 10
    :fault(:extra | :missing) => 11
    :fault(:unfinished) => 10 + @to - @from
  }
}

// The first step of the cheapest way to the end, and what the whole way costs.
data Route { first: Step?, cost: Int }

pub fn align(sounds: [Sound], places: [Place], allowed: [Allowance]) -> Alignment {
  routes = cheapest_routes(sounds, places, allowed)
  var steps = List<Step>(), next = routes[0][0].first
  while next is some(step) {
    steps.push(step)
    next = routes[step.next_syllable()][step.to].first
  }

  Alignment { steps, cost: routes[0][0].cost }
}

// Has a route for each syllable and place. Ties go to the step that's tried first, so the line is
// followed for as long as it can be, as a listener would follow it.
fn cheapest_routes(sounds: [Sound], places: [Place], allowed: [Allowance]) -> List<List<Route>> {
  var routes =
    List.filled(sounds.size + 1, List.filled(places.size + 1, Route { first: none, cost: 0 }))
  for syllable in reverse 0..=sounds.size {
    for at in reverse 0..=places.size {
      for step in steps_from(sounds, places, allowed, syllable, at) {
        cost = step.cost(sounds, places) + routes[step.next_syllable()][step.to].cost
        edit best = routes[syllable][at]
        if best.first is none or cost < best.cost { best = Route { first: step, cost } }
      }
    }
  }

  routes
}

fn steps_from(
  sounds: [Sound],
  places: [Place],
  allowed: [Allowance],
  syllable: Size,
  from: Size,
) -> List<Step> {
  left = places.size - from
  sound = sounds.get(syllable)
    else return if left == 0 {
      []
    } else {
      [Step { move: :fault(:unfinished), syllable, from, to: places.size }]
    }

  var steps = placings(sound, places, allowed, from).map(placing => {
    Step { move: :fits(placing), syllable, from, to: placing.end() }
  })

  if left >= 1 {
    steps.push(Step { move: :fault(:misfit), syllable, from, to: from + 1 })
  }

  if left >= 2 and sound.lengths.has(:overlong) {
    steps.push(Step { move: :fault(:misfit), syllable, from, to: from + 2 })
  }

  steps.push(Step { move: :fault(:extra), syllable, from, to: from })
  if left >= 1 {
    steps.push(Step { move: :fault(:missing), syllable, from, to: from + 1 })
  }

  steps
}
