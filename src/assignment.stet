// A value for every state. The searches only propose values, and nothing is printed unless the
// check here has made an Assignment of them.
import ./problem { GuardedStep, Problem }
import ./word

pub type Assignment { pub readonly problem: Problem, pub readonly values: List<u64> }
  claim is_solution(@problem, @values)

pub spec fn is_solution(problem: Problem, values: [u64]) -> Bool {
  values.size == problem.states.size
    and (every value in values { word.fits(value, problem.width) })
    and (every state, value in values {
      if problem.states[state].shipped is some(shipped) { value == shipped }
    })
    and (every step in problem.transitions { word.only_clears(values[step.from], values[step.to]) })
    and (every step in problem.guarded { step.is_kept(values) })
    and (every a in 0..values.size {
      every b in 0..a { word.distance(values[a], values[b]) >= problem.gap(a, b) }
    })
}

pub spec fn is_impossible(problem: Problem) -> Bool {
  every values: List<u64> { not is_solution(problem, values) }
}

// Returns none if the values break any of the problem's requirements.
pub fn Assignment.of(problem: Problem, values: [u64]) -> Assignment? {
  claim (result is not none) == is_solution(problem, values)
  claim if result is some(checked) { checked.problem == problem and checked.values == values }

  if values.size != problem.size() { return none }
  for state, value in values {
    if not word.fits(value, problem.width) { return none }
    if problem.states[state].shipped is some(shipped) and value != shipped { return none }
    for earlier in 0..state {
      if word.distance(value, values[earlier]) < problem.gap(state, earlier) { return none }
    }
  }

  for step in problem.transitions {
    if not word.only_clears(values[step.from], values[step.to]) { return none }
  }

  for step in problem.guarded {
    for state, bits in step.bits {
      if word.clearance(values[state], values[step.from], values[step.to]) < bits { return none }
    }
  }

  Assignment { problem, values: copy values }
}

// Returns how far a state is from the nearest value that the transition can leave.
pub fn Assignment.clearance(self, step: GuardedStep, state: Int) -> Int {
  require step.from < @values.size, step.to < @values.size, 0 <= state < @values.size

  word.clearance(@values[state], @values[step.from], @values[step.to])
}

// Whatever gaps were asked for, firmware can always tell two states apart.
pub proof fn states_never_share_a_value(assignment: Assignment, a: Size, b: Size) {
  require b < a < assignment.values.size
  claim assignment.values[a] != assignment.values[b]
}
