// A value for every state. The searches only propose values, and nothing is printed unless the
// check here has made an Assignment of them.
import ./blank
import ./problem { GuardedStep, Problem }
import ./word

pub type Assignment { pub readonly problem: Problem, pub readonly values: List<u64> }
  claim is_solution(@problem, @values)

pub spec fn is_solution(problem: Problem, values: [u64]) -> Bool {
  values.size == problem.states.size
    and (every value in values { word.fits(value, problem.width) })
    and (every state, value in values {
      if problem.states[state].shipped is some(shipped) { value == shipped }
    })
    and (every step in problem.transitions { word.only_clears(values[step.from], values[step.to]) })
    and (every step in problem.guarded { step.is_kept(values) })
    and (every a in 0..values.size {
      every b in 0..a { word.distance(values[a], values[b]) >= problem.gap(a, b) }
    })
    and are_safe_to_correct(problem, values)
}

pub spec fn are_safe_to_correct(problem: Problem, values: [u64]) -> Bool {
  require values.size == problem.size()

  every state in 0..values.size {
    problem.given_tolerance(state) == 0 or is_safe_to_correct(problem, values, state)
  }
}

pub spec fn is_safe_to_correct(problem: Problem, values: [u64], state: Int) -> Bool {
  require 0 <= state < values.size, values.size == problem.size()

  (every other in 0..values.size {
    other == state or spares_state(problem, values, state, other)
  })
    and (every step in problem.guarded { spares_guard(problem, values, state, step) })
    and spares_blank(problem, values, state, 0)
    and spares_blank(problem, values, state, word.low_bits(problem.width))
}

// No word is corrected to both states, and the other needs its gap in flips to be read as this one.
pub spec fn spares_state(problem: Problem, values: [u64], state: Int, other: Int) -> Bool {
  nearest = word.distance(values[state], values[other]) - problem.given_tolerance(state)
  nearest > problem.given_tolerance(other) and nearest >= problem.gap(state, other)
}

// What a transition can leave still needs the guard's flips to be read as the state.
pub spec fn spares_guard(problem: Problem, values: [u64], state: Int, step: GuardedStep) -> Bool {
  bits = word.clearance(values[state], values[step.from], values[step.to])
  step.bits[state] == 0 or bits - problem.given_tolerance(state) >= step.bits[state]
}

// A blank value that no state holds isn't corrected to this one.
pub spec fn spares_blank(problem: Problem, values: [u64], state: Int, value: u64) -> Bool {
  values.has(value) or word.distance(values[state], value) > problem.given_tolerance(state)
}

pub spec fn is_impossible(problem: Problem) -> Bool {
  every values: List<u64> { not is_solution(problem, values) }
}

// Returns none if the values break any of the problem's requirements.
pub fn Assignment.of(problem: Problem, values: [u64]) -> Assignment? {
  claim (result is not none) == is_solution(problem, values)
  claim if result is some(checked) { checked.problem == problem and checked.values == values }

  if values.size != problem.size() { return none }
  for state, value in values {
    if not word.fits(value, problem.width) { return none }
    if problem.states[state].shipped is some(shipped) and value != shipped { return none }
    for earlier in 0..state {
      if word.distance(value, values[earlier]) < problem.gap(state, earlier) { return none }
    }
  }

  for step in problem.transitions {
    if not word.only_clears(values[step.from], values[step.to]) { return none }
  }

  for step in problem.guarded {
    for state, bits in step.bits {
      if word.clearance(values[state], values[step.from], values[step.to]) < bits { return none }
    }
  }

  if not all_have_room(problem, values) { return none }
  Assignment { problem, values: copy values }
}

fn all_have_room(problem: Problem, values: [u64]) -> Bool {
  proved require values.size == problem.size()
  claim result == are_safe_to_correct(problem, values)

  for state in 0..values.size {
    if problem.given_tolerance(state) > 0 and not has_room(problem, values, state) { return false }
  }

  true
}

fn has_room(problem: Problem, values: [u64], state: Int) -> Bool {
  proved require 0 <= state < values.size, values.size == problem.size()
  proved require problem.given_tolerance(state) > 0
  claim result == is_safe_to_correct(problem, values, state)

  value = values[state]
  for other, theirs in values {
    invariant every done in 0..other { done == state or spares_state(problem, values, state, done) }

    if other == state { continue }
    bits = word.distance(value, theirs)
    if bits <= problem.given_tolerance(state) + problem.given_tolerance(other) { return false }
    if bits - problem.given_tolerance(state) < problem.gap(state, other) { return false }
  }

  for step in problem.guarded {
    bits = word.clearance(value, values[step.from], values[step.to])
    if step.bits[state] > 0 and bits - problem.given_tolerance(state) < step.bits[state] {
      return false
    }
  }

  // A distance of 0 from either blank value counts as safe, and then this state holds it.
  proof word.no_distance_means_equal(value, 0)
  proof word.no_distance_means_equal(value, word.low_bits(problem.width))
  given = problem.given_tolerance(state)
  blank.values(problem.width)
    .all(start => values.has(start) or blank.is_safe_distance(word.distance(value, start), given))
}

// Returns how far a state is from the nearest value that the transition can leave.
pub fn Assignment.clearance(self, step: GuardedStep, state: Int) -> Int {
  require step.from < @values.size, step.to < @values.size, 0 <= state < @values.size

  word.clearance(@values[state], @values[step.from], @values[step.to])
}

// Whatever gaps were asked for, firmware can always tell two states apart.
pub proof fn states_never_share_a_value(assignment: Assignment, a: Size, b: Size) {
  require b < a < assignment.values.size
  claim assignment.values[a] != assignment.values[b]
}

// Lowering an `apart` number never turns a report into "no assignment exists".
pub proof fn lower_gaps_lose_no_solution(asked: Problem, easier: Problem, values: [u64]) {
  require easier.width == asked.width, easier.states == asked.states
  require easier.transitions == asked.transitions, easier.guarded == asked.guarded
  require every a in 0..asked.size() {
    every b in 0..asked.size() { a == b or easier.gap(a, b) <= asked.gap(a, b) }
  }

  claim if is_solution(asked, values) { is_solution(easier, values) }
}
