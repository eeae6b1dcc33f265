// Why every solution has the room that's demanded for a given tolerance.
part of demands

// They follow from the problem, and have its states and guarded transitions in the same places.
spec fn Demands.stand_for(self, problem: Problem) -> Bool {
  @follow_from(problem)
    and @size() == problem.size()
    and @width == problem.width
    and @guarded.size == problem.guarded.size
    and every at, step in @guarded {
      step.from == problem.guarded[at].from and step.to == problem.guarded[at].to
    }
}

proof fn pair_has_room(problem: Problem, values: [u64], a: Int, b: Int) {
  require is_solution(problem, values), 0 <= a < values.size, 0 <= b < values.size, a != b
  require problem.given_tolerance(a) > 0
  claim problem.gap_with_tolerances(a, b) <= word.distance(values[a], values[b]) <= problem.width

  // The gap has to hold whichever of the two is corrected.
  prove assignment.spares_state(problem, values, a, b)
  prove problem.given_tolerance(b) == 0 or assignment.spares_state(problem, values, b, a)

  word.distance_is_within_width(values[a], values[b], problem.width)
}

proof fn guard_has_room(problem: Problem, values: [u64], step: GuardedStep, state: Int) {
  require is_solution(problem, values), problem.guarded.has(step), 0 <= state < values.size
  require problem.given_tolerance(state) > 0, step.bits[state] > 0

  spec bits = word.clearance(values[state], values[step.from], values[step.to])
  claim step.bits[state] + problem.given_tolerance(state) <= bits <= problem.width

  prove assignment.spares_guard(problem, values, state, step)
  word.distance_is_within_width(values[step.from], values[state], problem.width)
}

// This holds even if another state has the blank value, since no word is corrected to both.
proof fn blank_has_room(problem: Problem, values: [u64], state: Int, value: u64) {
  require is_solution(problem, values), 0 <= state < values.size, problem.given_tolerance(state) > 0
  require value == 0 or value == word.low_bits(problem.width)
  claim blank.is_safe_distance(word.distance(values[state], value), problem.given_tolerance(state))

  prove assignment.spares_blank(problem, values, state, value)

  if values.find(value) is some(holder) and holder != state {
    prove assignment.spares_state(problem, values, state, holder)
  }
}
