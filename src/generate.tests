// Problems for tests to solve. A seed always gives the same one.
import random
import ./plain
import ./problem { Gap, Problem, State }
import ./vary
import ./word { Width }

// Makes a problem that's small enough to search in full. About half of them can be solved.
pub fn small_problem(seed: i128) -> Problem {
  var rng = random.new(seed)
  width = rng.between(1, 5)
  size = rng.between(1, if width == 5 { 4 } else { 5 })

  // Shipped values and transitions each turn a shortcut off, so many problems have to lack them.
  shipped_chance = if rng.chance(0.5) { 0.0 } else { 0.35 }
  var states = List<State>()
  for state in 0..size {
    shipped: u64? = if rng.chance(shipped_chance) { u64(rng.below(1 << width)) } else { none }
    states.push(State { name: "S{state}", shipped })
  }

  var made = Problem(width, states)
  usual_gap = Gap(rng.between(1, (width + 1) / 2))
  transition_chance = if rng.chance(0.5) { 0.0 } else { 0.15 }
  for a in 0..size {
    for b in 0..size {
      if a == b { continue }
      made.separate(a, b, if rng.chance(0.15) { Gap(rng.between(1, width)) } else { usual_gap })
      if rng.chance(transition_chance) { made.add_transition(a, b) }
    }
  }

  made
}

// Makes a small problem that has guards. Its other requirements are mild, so that the guards often
// decide whether it can be solved.
pub fn guarded_problem(seed: i128) -> Problem {
  var rng = random.new(seed)
  width = rng.between(3, 5)
  size = rng.between(3, if width == 5 { 4 } else { 5 })
  shipped_chance = if rng.chance(0.5) { 0.0 } else { 0.3 }
  var made = Problem(width, List.filled_by(size, state => State {
    name: "S{state}",
    shipped: if rng.chance(shipped_chance) { u64(rng.below(1 << width)) } else { none },
  }))

  var order = List.filled_by(size, state => state)
  rng.shuffle(edit order)
  for _ in 0..rng.between(1, 3) {
    to = rng.between(1, size - 1)
    made.add_transition(order[rng.below(to)], order[to])
  }

  for a in 0..size {
    for b in 0..a {
      if rng.chance(0.15) { made.separate(a, b, Gap(rng.between(2, 3))) }
    }
  }

  usual = rng.between(1, 3)
  vary.with_guards(made, (_, _, _) => if rng.chance(0.3) { rng.between(0, 3) } else { usual })
}

// Makes a small problem in which firmware corrects some states. It has few of them, in a word
// that's wide enough for a state to be on either side of its margin from blank memory.
pub fn tolerant_problem(seed: i128) -> Problem {
  var rng = random.new(seed)
  width = rng.between(3, 6)
  size = rng.between(1, if width == 6 { 3 } else { 4 })
  shipped_chance = if rng.chance(0.5) { 0.0 } else { 0.35 }
  var made = Problem(width, List.filled_by(size, state => State {
    name: "S{state}",
    shipped: if rng.chance(shipped_chance) { u64(rng.below(1 << width)) } else { none },
  }))

  usual_gap = Gap(rng.between(1, width / 2))
  transition_chance = if rng.chance(0.5) { 0.0 } else { 0.3 }
  for a in 0..size {
    for b in 0..a {
      made.separate(a, b, if rng.chance(0.2) { Gap(rng.between(1, width)) } else { usual_gap })
      if rng.chance(transition_chance) { made.add_transition(b, a) }
    }
  }

  vary.with_tolerances(vary.with_guards(made, (_, _, _) => rng.below(3)), _ => if rng.chance(0.3) {
    none
  } else {
    rng.between(Int(rng.chance(0.6)), (width - 1) / 2)
  })
}

// The same, where no `apart` line covers some of the pairs.
fn sparse_problem(seed: i128) -> Problem {
  var rng = random.new(seed + 1)
  vary.with_some_gaps(tolerant_problem(seed), () => rng.chance(0.5))
}

// The same, with one or both blank values shipped as more states, which few `apart` lines cover.
fn blank_state_problem(seed: i128) -> Problem {
  asked = tolerant_problem(seed)
  var rng = random.new(seed + 1), held = plain.blanks(asked)
  rng.shuffle(edit held)
  held.truncate(rng.between(1, 2))
  made = vary.away_from(asked, held, (_, _) => if rng.chance(0.2) { rng.between(1, 3) } else { 0 })
  has_tolerances = rng.chance(0.5)
  vary.with_tolerances(made, state => {
    if state < held.size {
      return if rng.chance(0.3) { 1 } else { none }
    }

    if has_tolerances { made.states[state].given_tolerance.map(bits => Int(bits)) } else { none }
  })
}

// Runs a test once on each kind of small problem.
pub fn each_small_problem(seed: i128) -> Problem {
  each(
    small_problem(seed),
    guarded_problem(seed),
    tolerant_problem(seed),
    sparse_problem(seed),
    blank_state_problem(seed),
  )
}

// Makes a problem in which every pair has the same gap.
pub fn uniform_problem(width: Width, size: Size, gap: Int) -> Problem {
  var made = Problem(width, List.filled_by(size, state => State { name: "S{state}" }))
  for a in 0..size {
    for b in 0..a { made.separate(a, b, Gap(gap)) }
  }

  made
}

// Makes a problem of any width from values that are known to solve it, mostly with no bit to spare.
pub fn planted_problem(
  seed: i128,
  most_states: Int = 8,
  has_guards: Bool = false,
  has_tolerances: Bool = false,
) -> Problem {
  var rng = random.new(seed)
  width = rng.between(1, 64)
  var values = List<u64>()
  for _ in 0..rng.between(2, most_states) {
    fresh = rng.next() >> (64 - width)
    earlier = rng.choice(values) else fresh
    values.push_unique(match rng.below(4) {
      0 => earlier & fresh
      1 => earlier | fresh
      else => fresh
    })
  }

  shipped_chance = if rng.chance(0.5) { 0.0 } else { 0.3 }
  var made = Problem(width, List.filled_by(values.size, state => State {
    name: "S{state}",
    shipped: if rng.chance(shipped_chance) { values[state] } else { none },
  }))

  corrected = values.map(value => {
    nearest = values.filter(other => other != value).map(other => plain.flips(value, other)).min()
    if has_tolerances { rng.between(0, ((nearest else width) - 1) / 2) } else { 0 }
  })

  largest_gap = rng.between(width / 3 + 1, 64)
  transition_chance = if rng.chance(0.3) { 0.0 } else { 0.7 }
  for a, from in values {
    for b, to in values {
      if a == b { continue }
      room = plain.flips(from, to) - max(corrected[a], corrected[b])
      made.separate(a, b, Gap(min(room, largest_gap)))
      if from | to == from and rng.chance(transition_chance) { made.add_transition(a, b) }
    }
  }

  if has_guards {
    largest_guard = rng.between(1, width / 3 + 1)
    made = vary.with_guards(made, (from, to, state) => {
      room = plain.clearance(values[state], values[from], values[to]) - corrected[state]
      room.clamp(0, largest_guard)
    })
  }

  if not has_tolerances { return made }

  // A state that's too near to blank memory for its tolerance goes without.
  vary.with_tolerances(made, state => {
    alone = vary.with_tolerances(made, one => if one == state { corrected[state] } else { none })
    if plain.is_met(alone, values) { corrected[state] } else { none }
  })
}

// Makes a problem as an engineer might write it: one gap for all, larger ones for a few dangerous
// states and pairs, and a tree of transitions. It may or may not have a solution.
pub fn everyday_problem(seed: i128) -> Problem {
  var rng = random.new(seed)
  width = Width(8 << rng.below(3))
  size = rng.between(6, 20)
  var states = List.filled_by(size, state => State { name: "S{state}" })
  for edit state in states {
    if rng.chance(0.07) { state.shipped = rng.next() >> (64 - width) }
  }

  if rng.chance(0.6) { states[0].shipped = u64.max_value() >> (64 - width) }
  if rng.chance(0.4) { states[size - 1].shipped = 0 }

  var made = Problem(width, states)
  usual_gap = Gap(rng.between(1, max(2, width / 5)))
  for a in 1..size {
    for b in 0..a {
      made.separate(a, b, usual_gap)
      if rng.chance(0.02) { made.separate(a, b, Gap(rng.between(2, width * 5 / 8))) }
    }

    if rng.chance(0.5) { made.add_transition(rng.below(a), a) }
  }

  for _ in 0..rng.between(1, 2) {
    dangerous = rng.below(size)
    gap = Gap(rng.between(width / 4, width * 3 / 8 + 1))
    for other in 0..size {
      if other != dangerous { made.separate(dangerous, other, gap) }
    }
  }

  made
}

// Makes a life cycle of a dozen states, as a tree of transitions with a guard for all of the states
// and a larger one for one of them. It may or may not have a solution.
pub fn life_cycle(seed: i128) -> Problem {
  var rng = random.new(seed)
  width = Width(16 << rng.below(3))
  var states = List.filled_by(12, state => State { name: "S{state}" })
  if rng.chance(0.7) { states[0].shipped = u64.max_value() >> (64 - width) }
  if rng.chance(0.3) {
    states[rng.between(1, 11)].shipped = rng.next() >> (64 - width)
  }

  var made = Problem(width, states)
  usual_gap = Gap(rng.between(1, width / 6))
  for a in 1..12 {
    for b in 0..a { made.separate(a, b, usual_gap) }
    if rng.chance(0.85) { made.add_transition(rng.below(a), a) }
  }

  (usual_guard, dangerous) = (rng.between(1, width / 8), rng.between(1, 11))
  larger_guard = rng.between(width / 8, width / 4)
  vary.with_guards(made, (_, _, state) => if state == dangerous {
    larger_guard
  } else {
    usual_guard
  })
}

test "the random problems are a mix of solvable and impossible ones" {
  solvable =
    List.filled_by(200, seed => plain.solve(small_problem(seed))).count(found => found is not none)
  expect 70 <= solvable <= 140
}

test "guards leave some of the guarded problems solvable, and make others impossible" {
  var solvable = 0, spoiled = 0
  for seed in 0..200 {
    asked = guarded_problem(seed)
    if plain.solve(asked) is not none {
      solvable += 1
    } else if plain.solve(vary.without_guards(asked)) is not none {
      spoiled += 1
    }
  }

  expect solvable >= 50 and spoiled >= 50
}

test "tolerances leave some of their problems solvable, and make others impossible" {
  var solvable = 0, spoiled = 0
  for seed in 0..200 {
    asked = tolerant_problem(seed)
    if plain.solve(asked) is not none {
      solvable += 1
    } else if plain.solve(vary.with_tolerances(asked, _ => none)) is not none {
      spoiled += 1
    }
  }

  expect solvable >= 50 and spoiled >= 50
}
