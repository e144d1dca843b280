// Lays a line along a pattern that it may not fit, with as few marks as possible, to show
// where the two part ways. It only points. It never proposes other words.
import ./allowance { Allowance }
import ./pattern { Place }
import ./scan { placings }
import ./scansion { Placing, Seat, accounts_for, can_scan, is_placed }
import ./sound { Sound }

part proofs/repair

// A misfit is a syllable of the wrong length for its place, and an extra one has no place at all.
// A missing place has no syllable, and an unfinished line stops before the pattern does.
pub type Fault = misfit | extra | missing | unfinished

pub type Move = fits(Placing) | fault(Fault)

// A step covers the places from `from` up to `to`. If it has no syllable of its own, `syllable` is
// the next one.
pub data Step { move: Move, syllable: Size, from: Size, to: Size }

pub data Alignment { steps: List<Step>, cost: Int }

pub fn Step.fault(self) -> Fault? {
  if @move is :fault(fault) { fault } else { none }
}

pub fn Step.has_syllable(self) -> Bool { @fault() is none or @fault() is some(:misfit | :extra) }

fn Step.next_syllable(self) -> Size {
  if @has_syllable() { @syllable + 1 } else { @syllable }
}

// Each fault is shown to her as one mark.
pub fn marks_in(steps: [Step]) -> Int { steps.count(step => step.move is :fault(_)) }

// What a repair is. Its steps take each syllable and each place in turn, and leave none out.
pub spec fn is_repair(
  steps: [Step],
  sounds: [Sound],
  places: [Place],
  allowed: [Allowance],
) -> Bool {
  lead_to(sounds.size, places.size, steps, sounds, places, allowed)
}

// The steps cover all that comes before this syllable and this place.
pub spec fn lead_to(
  syllable: Int,
  place: Int,
  steps: [Step],
  sounds: [Sound],
  places: [Place],
  allowed: [Allowance],
) -> Bool {
  decreases steps.size

  last = steps.last() else return syllable == 0 and place == 0
  is_step(last, sounds, places, allowed)
    and syllable
      == last.syllable + (if last.move is :fault(:missing | :unfinished) { 0 } else { 1 })
    and place == last.to
    and lead_to(last.syllable, last.from, steps[..steps.size - 1], sounds, places, allowed)
}

// A syllable goes unmarked only if it's placed just as it could be in a line that scans.
pub spec fn is_step(step: Step, sounds: [Sound], places: [Place], allowed: [Allowance]) -> Bool {
  (from, to) = (step.from, step.to)
  if from > to or to > places.size or step.syllable > sounds.size { return false }
  sound = sounds.get(step.syllable)
    else return step.move == :fault(:unfinished) and from < to and to == places.size

  match step.move {
    :fits(placing) => is_placed(placing, sound, places, allowed)
      and from == placing.head.from
      and to == placing.end()
    :fault(:misfit) => to == from + 1 or to == from + 2 and sound.lengths.has(:overlong)
    :fault(:extra) => to == from
    :fault(:missing) => to == from + 1
    :fault(:unfinished) => false
  }
}

// Unlike a list in code, this has no limit on its size, which a mended line might pass.
spec data Reading { placings: List<Placing> }

// The line with its unmarked syllables kept, and a plain one put in each marked place.
pub spec fn mended(steps: [Step], sounds: [Sound], places: [Place]) -> [Sound] {
  steps.flat_map(step => mended_step(step, sounds, places))
}

spec fn mended_step(step: Step, sounds: [Sound], places: [Place]) -> [Sound] {
  if step.move is :fits(_) {
    return if step.syllable < sounds.size { [sounds[step.syllable]] } else { [] }
  }

  if step.from <= step.to <= places.size { places[step.from..step.to].map(plain_sound) } else { [] }
}

spec fn plain_sound(place: Place) -> Sound {
  Sound { lengths: [if place.kind.weight == :long { :long } else { :short }] }
}

// The cost chooses among repairs that have equally few marks. Changing a syllable is a little
// easier than adding or dropping one, unless it has to go from overlong to short. Stopping short
// counts as about one fault, however much is left, since the line may still be being typed.
fn Step.cost(self, sounds: [Sound], places: [Place]) -> Int {
  match @move {
    :fits(_) => 0
    :fault(:misfit)
      if sounds[@syllable].lengths == [:overlong]
        and @to == @from + 1
        and places[@from].kind.weight == :short => 15
    :fault(:misfit) => 10
    :fault(:extra | :missing) => 11
    :fault(:unfinished) => 10 + @to - @from
  }
}

// The first step of the best way to the end, with the marks and the cost of the whole way.
data Route { first: Step? = none, marks: Int = 0, cost: Int = 0 }

pub fn align(sounds: [Sound], places: [Place], allowed: [Allowance]) -> Alignment {
  claim is_repair(result.steps, sounds, places, allowed)
  claim every other: List<Step> {
    if is_repair(other, sounds, places, allowed) { marks_in(result.steps) <= marks_in(other) }
  }

  // Mending just what's marked makes the line scan, so one that doesn't scan has a mark.
  claim any reading: Reading {
    accounts_for(reading.placings, mended(result.steps, sounds, places), places, allowed, 0)
  }

  claim marks_in(result.steps) >= 1 or can_scan(sounds, places, allowed, 0)

  routes = best_routes(sounds, places, allowed)
  var steps = List<Step>(), syllable: Size = 0, at: Size = 0
  while routes[syllable][at].first is some(step) {
    invariant syllable <= sounds.size and at <= places.size
    invariant lead_to(syllable, at, steps, sounds, places, allowed)
    invariant marks_in(steps) + routes[syllable][at].marks == routes[0][0].marks

    steps.push(step)
    (syllable, at) = (step.next_syllable(), step.to)
  }

  prove every other: List<Step> {
    if is_repair(other, sounds, places, allowed) { routes[0][0].marks <= marks_in(other) }
  } by {
    no_start_is_better(sounds.size, places.size, other, routes, sounds, places, allowed)
  }

  proof a_mended_line_scans(steps, sounds, places, allowed)
  Alignment { steps, cost: routes[0][0].cost }
}

// Has a route for each syllable and place.
fn best_routes(sounds: [Sound], places: [Place], allowed: [Allowance]) -> List<List<Route>> {
  claim are_best_from(0, 0, result, sounds, places, allowed)

  var routes = List.filled(sounds.size + 1, List.filled(places.size + 1, Route {}))
  for syllable in reverse 0..sounds.size + 1 {
    for at in reverse 0..places.size + 1 {
      // Every step leads to a later route, so the table is filled in from its end.
      invariant are_best_from(syllable, at, routes, sounds, places, allowed)

      spec before = routes
      route = best_route(syllable, at, routes, sounds, places, allowed)
      routes[syllable][at] = route
      proof one_more_is_best(syllable, at, route, before, routes, sounds, places, allowed)
    }
  }

  routes
}

// Ties go to the step that's tried first, so the line is followed for as long as it can be, as a
// listener would follow it.
fn best_route(
  syllable: Size,
  at: Size,
  routes: [List<Route>],
  sounds: [Sound],
  places: [Place],
  allowed: [Allowance],
) -> Route {
  proved require syllable <= sounds.size and at <= places.size and is_table(routes, sounds, places)
  claim is_best(result, syllable, at, routes, sounds, places, allowed)

  var best = Route {}
  steps = steps_from(sounds, places, allowed, syllable, at)
  for tried, step in steps {
    invariant if best.first is some(first) {
      steps.has(first) and best.marks == marks_after(first, routes)
    } else {
      tried == 0 and best.marks == 0
    }

    invariant every earlier in steps[..tried] { best.marks <= marks_after(earlier, routes) }

    rest = routes[step.next_syllable()][step.to]
    marks = rest.marks + if step.move is :fault(_) { 1 } else { 0 }
    cost = rest.cost + step.cost(sounds, places)
    if best.first is none or marks < best.marks or marks == best.marks and cost < best.cost {
      best = Route { first: step, marks, cost }
    }
  }

  best
}

fn steps_from(
  sounds: [Sound],
  places: [Place],
  allowed: [Allowance],
  syllable: Size,
  from: Size,
) -> List<Step> {
  proved require syllable <= sounds.size and from <= places.size
  claim every step: Step {
    result.has(step)
      == (step.syllable == syllable
        and step.from == from
        and is_step(step, sounds, places, allowed))
  }

  claim result.is_empty() == (syllable == sounds.size and from == places.size)

  left = places.size - from
  sound = sounds.get(syllable)
    else return if left == 0 {
      []
    } else {
      [Step { move: :fault(:unfinished), syllable, from, to: places.size }]
    }

  var steps = placings(sound, places, allowed, from).map(placing => {
    Step { move: :fits(placing), syllable, from, to: placing.end() }
  })

  if left >= 1 {
    steps.push(Step { move: :fault(:misfit), syllable, from, to: from + 1 })
  }

  if left >= 2 and sound.lengths.has(:overlong) {
    steps.push(Step { move: :fault(:misfit), syllable, from, to: from + 2 })
  }

  steps.push(Step { move: :fault(:extra), syllable, from, to: from })
  if left >= 1 {
    steps.push(Step { move: :fault(:missing), syllable, from, to: from + 1 })
  }

  steps
}
