// Why the table of routes leads to a repair with the fewest marks, and why a repair works.
part of repair

spec fn is_table(routes: [List<Route>], sounds: [Sound], places: [Place]) -> Bool {
  routes.size == sounds.size + 1 and every row in routes { row.size == places.size + 1 }
}

// The marks of a way that takes this step, and then follows the table.
spec fn marks_after(step: Step, routes: [List<Route>]) -> Int {
  row = routes.get(step.syllable + if step.has_syllable() { 1 } else { 0 }) else return 0
  (row.get(step.to)?.marks else 0) + if step.move is :fault(_) { 1 } else { 0 }
}

// The route's first step starts here, and no step from here leads to fewer marks.
spec fn is_best(
  route: Route,
  syllable: Int,
  at: Int,
  routes: [List<Route>],
  sounds: [Sound],
  places: [Place],
  allowed: [Allowance],
) -> Bool {
  first = route.first else return syllable == sounds.size and at == places.size and route.marks == 0
  first.syllable == syllable
    and first.from == at
    and is_step(first, sounds, places, allowed)
    and route.marks == marks_after(first, routes)
    and every step: Step {
      if step.syllable == syllable and step.from == at and is_step(step, sounds, places, allowed) {
        route.marks <= marks_after(step, routes)
      }
    }
}

// The table is filled in from this syllable and place to its end.
spec fn are_best_from(
  syllable: Int,
  at: Int,
  routes: [List<Route>],
  sounds: [Sound],
  places: [Place],
  allowed: [Allowance],
) -> Bool {
  is_table(routes, sounds, places) and every row in 0..sounds.size + 1 {
    every column in 0..places.size + 1 {
      if row > syllable or row == syllable and column >= at {
        is_best(routes[row][column], row, column, routes, sounds, places, allowed)
      }
    }
  }
}

// Every step goes forward, so filling in one more route spoils none of the later ones.
proof fn one_more_is_best(
  syllable: Size,
  at: Size,
  route: Route,
  before: [List<Route>],
  after: [List<Route>],
  sounds: [Sound],
  places: [Place],
  allowed: [Allowance],
) {
  require syllable <= sounds.size, at <= places.size
  require are_best_from(syllable, at + 1, before, sounds, places, allowed)
  require is_best(route, syllable, at, before, sounds, places, allowed)
  require after == before.with_item_at(syllable, before[syllable].with_item_at(at, route))
  claim are_best_from(syllable, at, after, sounds, places, allowed)
}

// However a repair begins, following the table from there is no better than following it all along.
proof fn no_start_is_better(
  syllable: Int,
  at: Int,
  steps: [Step],
  routes: [List<Route>],
  sounds: [Sound],
  places: [Place],
  allowed: [Allowance],
) {
  require are_best_from(0, 0, routes, sounds, places, allowed)
  require lead_to(syllable, at, steps, sounds, places, allowed)
  decreases steps.size
  claim 0 <= syllable <= sounds.size
    and 0 <= at <= places.size
    and routes[0][0].marks <= marks_in(steps) + routes[syllable][at].marks

  if steps.last() is some(last) {
    no_start_is_better(
      last.syllable,
      last.from,
      steps[..steps.size - 1],
      routes,
      sounds,
      places,
      allowed,
    )
    prove routes[last.syllable][last.from].marks <= marks_after(last, routes)
  }
}

// Where the syllables of a mended line sit.
spec fn seated(steps: [Step], places: [Place]) -> [Placing] {
  steps.flat_map(step => seated_step(step, places))
}

spec fn seated_step(step: Step, places: [Place]) -> [Placing] {
  if step.move is :fits(placing) { [placing] } else { plainly_seated(step.from, step.to, places) }
}

spec fn plainly_seated(from: Int, to: Int, places: [Place]) -> [Placing] {
  decreases to - from

  if not (0 <= from < to <= places.size) or to > Size.max_items() { return [] }
  sound = plain_sound(places[from])
  head = Seat { beat: sound.first_beat(sound.lengths[0]), from, to: from + 1 }
  [Placing { length: sound.lengths[0], head }] + plainly_seated(from + 1, to, places)
}

proof fn a_mended_line_scans(
  steps: [Step],
  sounds: [Sound],
  places: [Place],
  allowed: [Allowance],
) {
  require is_repair(steps, sounds, places, allowed)
  require steps.size <= Size.max_items(), places.size <= Size.max_items()
  claim any reading: Reading {
    accounts_for(reading.placings, mended(steps, sounds, places), places, allowed, 0)
  }

  claim if marks_in(steps) == 0 { can_scan(sounds, places, allowed, 0) }

  a_mended_start_scans(sounds.size, places.size, steps, [], [], sounds, places, allowed)
  if marks_in(steps) == 0 {
    no_marks_change_nothing(sounds.size, places.size, steps, sounds, places, allowed)
  }
}

proof fn no_marks_change_nothing(
  syllable: Int,
  at: Int,
  steps: [Step],
  sounds: [Sound],
  places: [Place],
  allowed: [Allowance],
) {
  require lead_to(syllable, at, steps, sounds, places, allowed), marks_in(steps) == 0
  decreases steps.size
  claim 0 <= syllable <= sounds.size and mended(steps, sounds, places) == sounds[..syllable]
  claim seated(steps, places).size == steps.size

  if steps.last() is some(last) {
    no_marks_change_nothing(
      last.syllable,
      last.from,
      steps[..steps.size - 1],
      sounds,
      places,
      allowed,
    )
  }
}

// The mended start of a line can go before any rest that scans from where it ends.
proof fn a_mended_start_scans(
  syllable: Int,
  at: Int,
  steps: [Step],
  rest: [Sound],
  placings: [Placing],
  sounds: [Sound],
  places: [Place],
  allowed: [Allowance],
) {
  require lead_to(syllable, at, steps, sounds, places, allowed), places.size <= Size.max_items()
  require accounts_for(placings, rest, places, allowed, at)
  decreases steps.size
  claim accounts_for(
    seated(steps, places) + placings,
    mended(steps, sounds, places) + rest,
    places,
    allowed,
    0,
  )

  if steps.last() is some(last) {
    if last.move is :fault(_) {
      plain_sounds_scan(last.from, last.to, rest, placings, places, allowed)
    }

    earlier = steps[..steps.size - 1]
    longer = mended_step(last, sounds, places) + rest
    placed = seated_step(last, places) + placings
    a_mended_start_scans(last.syllable, last.from, earlier, longer, placed, sounds, places, allowed)
  }
}

proof fn plain_sounds_scan(
  from: Size,
  to: Size,
  rest: [Sound],
  placings: [Placing],
  places: [Place],
  allowed: [Allowance],
) {
  require from <= to <= places.size <= Size.max_items(),
    accounts_for(placings, rest, places, allowed, to)
  decreases to - from
  claim accounts_for(
    plainly_seated(from, to, places) + placings,
    places[from..to].map(plain_sound) + rest,
    places,
    allowed,
    from,
  )

  if from < to {
    plain_sounds_scan(from + 1, to, rest, placings, places, allowed)
  }
}
