// Small random problems, and the plain search that the real ones are compared with. It's written
// from the spec, and tries every value for every state.
import random
import ./problem { Bits, Flips, Gap, GuardedStep, Problem, State }
import ./word { Width }

// Makes a problem that's small enough to search in full. About half of them can be solved.
pub fn small_problem(seed: i128) -> Problem {
  var rng = random.new(seed)
  width = rng.between(1, 5)
  size = rng.between(1, if width == 5 { 4 } else { 5 })

  // Shipped values and transitions each turn a shortcut off, so many problems have to lack them.
  shipped_chance = if rng.chance(0.5) { 0.0 } else { 0.35 }
  var states = List<State>()
  for state in 0..size {
    shipped: u64? = if rng.chance(shipped_chance) { u64(rng.below(1 << width)) } else { none }
    states.push(State { name: "S{state}", shipped })
  }

  var made = Problem(width, states)
  usual_gap = Gap(rng.between(1, (width + 1) / 2))
  transition_chance = if rng.chance(0.5) { 0.0 } else { 0.15 }
  for a in 0..size {
    for b in 0..size {
      if a == b { continue }
      made.separate(a, b, if rng.chance(0.15) { Gap(rng.between(1, width)) } else { usual_gap })
      if rng.chance(transition_chance) { made.add_transition(a, b) }
    }
  }

  made
}

// Returns the problem with guards on its transitions. `bits` is given a transition's ends and
// another state, and returns 0 to leave that one unguarded.
pub fn with_guards(asked: Problem, bits: fn(Int, Int, Int) -> Int) -> Problem {
  var made = copy asked
  for step in asked.distinct_transitions() {
    (from, to) = (step.from, step.to)
    row = List.filled_by(
      asked.size(),
      state => Bits(if state == from or state == to { 0 } else { bits(from, to, state) }),
    )
    made.add_guards(GuardedStep { from, to, bits: row })
  }

  made
}

// Makes a small problem that has guards. Its other requirements are mild, so that the guards often
// decide whether it can be solved.
pub fn guarded_problem(seed: i128) -> Problem {
  var rng = random.new(seed)
  width = rng.between(3, 5)
  size = rng.between(3, if width == 5 { 4 } else { 5 })
  shipped_chance = if rng.chance(0.5) { 0.0 } else { 0.3 }
  var made = Problem(width, List.filled_by(size, state => State {
    name: "S{state}",
    shipped: if rng.chance(shipped_chance) { u64(rng.below(1 << width)) } else { none },
  }))

  var order = List.filled_by(size, state => state)
  rng.shuffle(edit order)
  for _ in 0..rng.between(1, 3) {
    to = rng.between(1, size - 1)
    made.add_transition(order[rng.below(to)], order[to])
  }

  for a in 0..size {
    for b in 0..a {
      if rng.chance(0.15) { made.separate(a, b, Gap(rng.between(2, 3))) }
    }
  }

  usual = rng.between(1, 3)
  with_guards(made, (_, _, _) => if rng.chance(0.3) { rng.between(0, 3) } else { usual })
}

// Returns the problem with the tolerance that `given` has for each state.
pub fn with_tolerances(asked: Problem, given: fn(Int) -> Int?) -> Problem {
  var made = Problem(asked.width, List.filled_by(asked.size(), state => State {
    ..asked.states[state],
    given_tolerance: given(state).map(bits => Flips(bits)),
  }))

  copy_requirements(asked, edit made, () => true)
  made
}

// `keeps_gap` is asked about each pair that has a listed gap.
fn copy_requirements(asked: Problem, edit made: Problem, keeps_gap: fn() -> Bool) {
  for a in 0..asked.size() {
    for b in 0..a {
      if asked.listed_gap(a, b) > 0 and keeps_gap() { made.separate(a, b, asked.gap(a, b)) }
    }
  }

  for step in asked.transitions { made.add_transition(step.from, step.to) }
  for step in asked.guarded { made.add_guards(step) }
}

// Makes a small problem in which firmware corrects some states. It has few of them, in a word
// that's wide enough for a state to be on either side of its margin from blank memory.
pub fn tolerant_problem(seed: i128) -> Problem {
  var rng = random.new(seed)
  width = rng.between(3, 6)
  size = rng.between(1, if width == 6 { 3 } else { 4 })
  shipped_chance = if rng.chance(0.5) { 0.0 } else { 0.35 }
  var made = Problem(width, List.filled_by(size, state => State {
    name: "S{state}",
    shipped: if rng.chance(shipped_chance) { u64(rng.below(1 << width)) } else { none },
  }))

  usual_gap = Gap(rng.between(1, width / 2))
  transition_chance = if rng.chance(0.5) { 0.0 } else { 0.3 }
  for a in 0..size {
    for b in 0..a {
      made.separate(a, b, if rng.chance(0.2) { Gap(rng.between(1, width)) } else { usual_gap })
      if rng.chance(transition_chance) { made.add_transition(b, a) }
    }
  }

  with_tolerances(with_guards(made, (_, _, _) => rng.below(3)), _ => if rng.chance(0.3) {
    none
  } else {
    rng.between(Int(rng.chance(0.6)), (width - 1) / 2)
  })
}

// The same, where no `apart` line covers some of the pairs.
fn sparse_problem(seed: i128) -> Problem {
  asked = tolerant_problem(seed)
  var rng = random.new(seed + 1), made = Problem(asked.width, asked.states)
  copy_requirements(asked, edit made, () => rng.chance(0.5))
  made
}

// The same, with one or both blank values shipped as more states, which few `apart` lines cover.
fn idle_problem(seed: i128) -> Problem {
  asked = tolerant_problem(seed)
  var rng = random.new(seed + 1), held = blanks(asked)
  rng.shuffle(edit held)
  held.truncate(rng.between(1, 2))
  made = away_from(asked, held, (_, _) => if rng.chance(0.2) { rng.between(1, 3) } else { 0 })
  has_tolerances = rng.chance(0.5)
  with_tolerances(made, state => {
    if state < held.size {
      return if rng.chance(0.3) { 1 } else { none }
    }

    if has_tolerances { made.states[state].given_tolerance.map(bits => Int(bits)) } else { none }
  })
}

// Runs a test once on each kind of small problem.
pub fn each_small_problem(seed: i128) -> Problem {
  each(
    small_problem(seed),
    guarded_problem(seed),
    tolerant_problem(seed),
    sparse_problem(seed),
    idle_problem(seed),
  )
}

pub fn flips(a: u64, b: u64) -> Int {
  var count = 0, rest = a ^ b
  while rest != 0 {
    count += Int(rest % 2)
    rest /= 2
  }

  count
}

// Lists what an interrupted transition can leave, by clearing each subset of its bits.
pub fn leftovers(from: u64, to: u64) -> List<u64> {
  var values: List<u64> = [from]
  for bit in 0..64 {
    mask = u64(1) << bit
    if from & ~to & mask != 0 { values.append(values.map(value => value & ~mask)) }
  }

  values
}

// Counts the bits that are wrong wherever the transition is cut. Listing what it can leave would
// take too long in a wide word.
pub fn clearance(value: u64, from: u64, to: u64) -> Int {
  never_set = value & ~from
  never_cleared = to & ~value
  flips(0, never_set | never_cleared)
}

test "the clearance is the distance to the nearest leftover" (value: u8, from: u8, kept: u8) {
  expect clearance(value, from, from & kept)
    == leftovers(from, from & kept).map(left => flips(left, value)).min()
}

pub fn blanks(asked: Problem) -> List<u64> { [0, u64.max_value() >> (64 - asked.width)] }

pub fn margin(asked: Problem, state: Int) -> Int {
  others = List.filled_by(asked.size(), other => other).filter(other => other != state)
  others.map(other => Int(asked.listed_gap(state, other))).filter(gap => gap > 0).min() else 1
}

// Returns the problem with these values shipped as more states, which come first. `gap` is given
// one of the values and a chosen state, and says how far apart they have to be, or 0 for no line.
pub fn away_from(asked: Problem, avoided: [u64], gap: fn(u64, Int) -> Int) -> Problem {
  added = avoided.size
  var made = Problem(
    asked.width,
    avoided.map(value => State { name: "BLANK{value}", shipped: value }) + asked.states,
  )
  for a, state in asked.states {
    for b in 0..a { made.separate(added + a, added + b, asked.gap(a, b)) }
    if state.shipped is not none { continue }
    for at, value in avoided {
      bits = gap(value, a)
      if bits > 0 { made.separate(added + a, at, Gap(bits)) }
    }
  }

  for step in asked.transitions { made.add_transition(added + step.from, added + step.to) }
  for step in asked.guarded {
    bits = List.filled(added, Bits(0)) + step.bits
    made.add_guards(GuardedStep { from: added + step.from, to: added + step.to, bits })
  }

  made
}

// Says whether the last of the values suits its own state and those before it.
fn last_value_suits(asked: Problem, values: [u64]) -> Bool {
  state = values.size - 1
  if asked.states[state].shipped is some(shipped) and values[state] != shipped { return false }
  for other in 0..state {
    if flips(values[state], values[other]) < asked.gap(state, other) { return false }
  }

  for step in asked.guarded {
    for guarded in 0..=state {
      if max(guarded, max(step.from, step.to)) != state { continue }
      if clearance(values[guarded], values[step.from], values[step.to]) < step.bits[guarded] {
        return false
      }
    }
  }

  asked.transitions.all(
    step => max(step.from, step.to) != state
      or values[step.from] | values[step.to] == values[step.from]
  )
}

// Tries every word that the firmware corrects to a state against rules 5, 6 and 9.
pub fn is_every_word_safe(asked: Problem, values: [u64]) -> Bool {
  for seen, constant in values {
    most = asked.states[seen].given_tolerance else continue
    for value in List.filled_by(1 << asked.width, value => u64(value)) {
      if flips(value, constant) > most { continue }
      for stored, other in values {
        if stored == seen { continue }
        if flips(value, other) <= (asked.states[stored].given_tolerance else 0) { return false }
        if flips(value, other) < asked.gap(stored, seen) { return false }
      }

      if blanks(asked).has(value) and value != constant { return false }
      for step in asked.guarded {
        if clearance(value, values[step.from], values[step.to]) < step.bits[seen] { return false }
      }
    }
  }

  true
}

// The same for a word that's too wide for that. The nearest word that's corrected to a state is its
// tolerance closer than the constant is.
fn are_tolerances_safe(asked: Problem, values: [u64]) -> Bool {
  for seen, constant in values {
    most = Int(asked.states[seen].given_tolerance else continue)
    for stored, other in values {
      if stored == seen { continue }
      nearest = flips(constant, other) - most
      if nearest <= (asked.states[stored].given_tolerance else 0) { return false }
      if nearest < asked.gap(stored, seen) { return false }
    }

    for blank in blanks(asked).filter(value => not values.has(value)) {
      if flips(constant, blank) <= most { return false }
    }

    for step in asked.guarded {
      nearest = max(clearance(constant, values[step.from], values[step.to]) - most, 0)
      if nearest < step.bits[seen] { return false }
    }
  }

  true
}

pub fn is_met(asked: Problem, values: [u64]) -> Bool {
  for state, value in values {
    if asked.width < 64 and value >> asked.width != 0 { return false }
    if not last_value_suits(asked, values[..state + 1]) { return false }
  }

  values.size == asked.size() and are_tolerances_safe(asked, values)
}

fn complete(asked: Problem, edit values: List<u64>, accepts: fn([u64]) -> Bool) -> Bool {
  if values.size == asked.size() { return accepts(values) }
  for value in 0..1 << asked.width {
    values.push(u64(value))
    if last_value_suits(asked, values) and complete(asked, edit values, accepts) { return true }
    _ = values.pop()
  }

  false
}

pub fn solve(asked: Problem) -> List<u64>? {
  var values = List<u64>()
  if complete(asked, edit values, all => are_tolerances_safe(asked, all)) { values } else { none }
}

// Says whether a solution to what was asked can also meet the gaps and guards of `harder`, whose
// last states are the same. The tolerances only have to be safe for what was asked.
pub fn can_also_meet(asked: Problem, harder: Problem) -> Bool {
  var values = List<u64>()
  complete(harder, edit values, all => are_tolerances_safe(asked, all.last_items(asked.size())))
}

test "the random problems are a mix of solvable and impossible ones" {
  solvable =
    List.filled_by(200, seed => solve(small_problem(seed))).count(found => found is not none)
  expect 70 <= solvable <= 140
}

test "guards leave some of the guarded problems solvable, and make others impossible" {
  var solvable = 0, spoiled = 0
  for seed in 0..200 {
    asked = guarded_problem(seed)
    var unguarded = Problem(asked.width, asked.states)
    for a in 0..asked.size() {
      for b in 0..a { unguarded.separate(a, b, asked.gap(a, b)) }
    }

    for step in asked.transitions { unguarded.add_transition(step.from, step.to) }
    if solve(asked) is not none {
      solvable += 1
    } else if solve(unguarded) is not none {
      spoiled += 1
    }
  }

  expect solvable >= 50 and spoiled >= 50
}

test "tolerances leave some of their problems solvable, and make others impossible" {
  var solvable = 0, spoiled = 0
  for seed in 0..200 {
    asked = tolerant_problem(seed)
    if solve(asked) is not none {
      solvable += 1
    } else if solve(with_tolerances(asked, _ => none)) is not none {
      spoiled += 1
    }
  }

  expect solvable >= 50 and spoiled >= 50
}

// Makes a problem in which every pair has the same gap.
pub fn uniform_problem(width: Width, size: Size, gap: Int) -> Problem {
  var made = Problem(width, List.filled_by(size, state => State { name: "S{state}" }))
  for a in 0..size {
    for b in 0..a { made.separate(a, b, Gap(gap)) }
  }

  made
}

// Makes a problem of any width from values that are known to solve it, mostly with no bit to spare.
pub fn planted_problem(
  seed: i128,
  most_states: Int = 8,
  has_guards: Bool = false,
  has_tolerances: Bool = false,
) -> Problem {
  var rng = random.new(seed)
  width = rng.between(1, 64)
  var values = List<u64>()
  for _ in 0..rng.between(2, most_states) {
    fresh = rng.next() >> (64 - width)
    earlier = rng.choice(values) else fresh
    values.push_unique(match rng.below(4) {
      0 => earlier & fresh
      1 => earlier | fresh
      else => fresh
    })
  }

  shipped_chance = if rng.chance(0.5) { 0.0 } else { 0.3 }
  var made = Problem(width, List.filled_by(values.size, state => State {
    name: "S{state}",
    shipped: if rng.chance(shipped_chance) { values[state] } else { none },
  }))

  corrected = values.map(value => {
    nearest = values.filter(other => other != value).map(other => flips(value, other)).min()
    if has_tolerances { rng.between(0, ((nearest else width) - 1) / 2) } else { 0 }
  })

  largest_gap = rng.between(width / 3 + 1, 64)
  transition_chance = if rng.chance(0.3) { 0.0 } else { 0.7 }
  for a, from in values {
    for b, to in values {
      if a == b { continue }
      room = flips(from, to) - max(corrected[a], corrected[b])
      made.separate(a, b, Gap(min(room, largest_gap)))
      if from | to == from and rng.chance(transition_chance) { made.add_transition(a, b) }
    }
  }

  if has_guards {
    largest_guard = rng.between(1, width / 3 + 1)
    made = with_guards(made, (from, to, state) => {
      room = clearance(values[state], values[from], values[to]) - corrected[state]
      room.clamp(0, largest_guard)
    })
  }

  if not has_tolerances { return made }

  // A state that's too near to blank memory for its tolerance goes without.
  with_tolerances(made, state => {
    alone = with_tolerances(made, one => if one == state { corrected[state] } else { none })
    if is_met(alone, values) { corrected[state] } else { none }
  })
}

// Makes a problem as an engineer might write it: one gap for all, larger ones for a few dangerous
// states and pairs, and a tree of transitions. It may or may not have a solution.
pub fn everyday_problem(seed: i128) -> Problem {
  var rng = random.new(seed)
  width = Width(8 << rng.below(3))
  size = rng.between(6, 20)
  var states = List.filled_by(size, state => State { name: "S{state}" })
  for edit state in states {
    if rng.chance(0.07) { state.shipped = rng.next() >> (64 - width) }
  }

  if rng.chance(0.6) { states[0].shipped = u64.max_value() >> (64 - width) }
  if rng.chance(0.4) { states[size - 1].shipped = 0 }

  var made = Problem(width, states)
  usual_gap = Gap(rng.between(1, max(2, width / 5)))
  for a in 1..size {
    for b in 0..a {
      made.separate(a, b, usual_gap)
      if rng.chance(0.02) { made.separate(a, b, Gap(rng.between(2, width * 5 / 8))) }
    }

    if rng.chance(0.5) { made.add_transition(rng.below(a), a) }
  }

  for _ in 0..rng.between(1, 2) {
    dangerous = rng.below(size)
    gap = Gap(rng.between(width / 4, width * 3 / 8 + 1))
    for other in 0..size {
      if other != dangerous { made.separate(dangerous, other, gap) }
    }
  }

  made
}

// Makes a life cycle of a dozen states, as a tree of transitions with a guard for all of the states
// and a larger one for one of them. It may or may not have a solution.
pub fn life_cycle(seed: i128) -> Problem {
  var rng = random.new(seed)
  width = Width(16 << rng.below(3))
  var states = List.filled_by(12, state => State { name: "S{state}" })
  if rng.chance(0.7) { states[0].shipped = u64.max_value() >> (64 - width) }
  if rng.chance(0.3) {
    states[rng.between(1, 11)].shipped = rng.next() >> (64 - width)
  }

  var made = Problem(width, states)
  usual_gap = Gap(rng.between(1, width / 6))
  for a in 1..12 {
    for b in 0..a { made.separate(a, b, usual_gap) }
    if rng.chance(0.85) { made.add_transition(rng.below(a), a) }
  }

  (usual_guard, dangerous) = (rng.between(1, width / 8), rng.between(1, 11))
  larger_guard = rng.between(width / 8, width / 4)
  with_guards(made, (_, _, state) => if state == dangerous { larger_guard } else { usual_guard })
}
