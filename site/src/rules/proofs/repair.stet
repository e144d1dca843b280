// Why the table of routes leads to a repair with the fewest marks.
part of repair

spec fn is_table(routes: [List<Route>], sounds: [Sound], places: [Place]) -> Bool {
  routes.size == sounds.size + 1 and every row in routes { row.size == places.size + 1 }
}

// The marks of a way that takes this step, and then follows the table.
spec fn marks_after(step: Step, routes: [List<Route>]) -> Int {
  row = routes.get(step.syllable + if step.has_syllable() { 1 } else { 0 }) else return 0
  (row.get(step.to)?.marks else 0) + if step.move is :fault(_) { 1 } else { 0 }
}

// The route's first step starts here, and no step from here leads to fewer marks.
spec fn is_best(
  route: Route,
  syllable: Int,
  at: Int,
  routes: [List<Route>],
  sounds: [Sound],
  places: [Place],
  allowed: [Allowance],
) -> Bool {
  first = route.first else return syllable == sounds.size and at == places.size and route.marks == 0
  first.syllable == syllable
    and first.from == at
    and is_step(first, sounds, places, allowed)
    and route.marks == marks_after(first, routes)
    and every step: Step {
      if step.syllable == syllable and step.from == at and is_step(step, sounds, places, allowed) {
        route.marks <= marks_after(step, routes)
      }
    }
}

// The table is filled in from this syllable and place to its end.
spec fn are_best_from(
  syllable: Int,
  at: Int,
  routes: [List<Route>],
  sounds: [Sound],
  places: [Place],
  allowed: [Allowance],
) -> Bool {
  is_table(routes, sounds, places) and every row in 0..sounds.size + 1 {
    every column in 0..places.size + 1 {
      if row > syllable or row == syllable and column >= at {
        is_best(routes[row][column], row, column, routes, sounds, places, allowed)
      }
    }
  }
}

// Every step goes forward, so filling in one more route spoils none of the later ones.
proof fn one_more_is_best(
  syllable: Size,
  at: Size,
  route: Route,
  before: [List<Route>],
  after: [List<Route>],
  sounds: [Sound],
  places: [Place],
  allowed: [Allowance],
) {
  require syllable <= sounds.size, at <= places.size
  require are_best_from(syllable, at + 1, before, sounds, places, allowed)
  require is_best(route, syllable, at, before, sounds, places, allowed)
  require after == before.with_item_at(syllable, before[syllable].with_item_at(at, route))
  claim are_best_from(syllable, at, after, sounds, places, allowed)

  prove every step: Step {
    if is_step(step, sounds, places, allowed)
        and (step.syllable > syllable or step.syllable == syllable and step.from >= at) {
      marks_after(step, after) == marks_after(step, before)
    }
  }
}

// However a repair begins, following the table from there is no better than following it all along.
proof fn no_start_is_better(
  syllable: Int,
  at: Int,
  steps: [Step],
  routes: [List<Route>],
  sounds: [Sound],
  places: [Place],
  allowed: [Allowance],
) {
  require are_best_from(0, 0, routes, sounds, places, allowed)
  require lead_to(syllable, at, steps, sounds, places, allowed)
  decreases steps.size
  claim 0 <= syllable <= sounds.size
    and 0 <= at <= places.size
    and routes[0][0].marks <= marks_in(steps) + routes[syllable][at].marks

  if steps.last() is some(last) {
    no_start_is_better(
      last.syllable,
      last.from,
      steps[..steps.size - 1],
      routes,
      sounds,
      places,
      allowed,
    )
    prove routes[last.syllable][last.from].marks <= marks_after(last, routes)
  }
}
