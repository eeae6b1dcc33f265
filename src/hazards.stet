// Ways to be read as the wrong state that the distances between states don't cover.
import ./assignment { Assignment }
import ./blank
import ./reading
import ./word

pub type Hazard =
  | blank_memory(value: u64, read_as: Int)
  | near_blank(value: u64, bits: Int, state: Int)
  | interrupted_write(from: Int, to: Int, value: u64, read_as: Int)

pub fn in_assignment(found: Assignment) -> List<Hazard> {
  // No state is within its margin of a blank value that nothing holds, without a hazard to say so.
  claim every value in blank.values(found.problem.width) { warns_of(found, value, result) }

  [zeros, ones] = blank.values(found.problem.width)
  blank_memory(found, zeros) + blank_memory(found, ones) + interrupted_writes(found)
}

spec fn warns_of(found: Assignment, value: u64, hazards: [Hazard]) -> Bool {
  found.values.has(value) or every state, constant in found.values {
    bits = word.distance(constant, value)
    bits >= blank.margin(found.problem, state) or hazards.has(:near_blank(value, bits, state))
  }
}

// A user who ships all zeros or all ones as a state means it to be read that way.
fn blank_memory(found: Assignment, value: u64) -> List<Hazard> {
  claim warns_of(found, value, result)

  if found.values.find(value) is some(state) {
    if found.problem.states[state].shipped is not none { return [] }
    return [:blank_memory(value, state)]
  }

  var hazards = List<Hazard>()
  for state, constant in found.values {
    bits = word.distance(constant, value)
    if bits < blank.margin(found.problem, state) { hazards.push(:near_blank(value, bits, state)) }
  }

  hazards
}

// If the power fails during a transition, any subset of its bits may have been cleared.
fn interrupted_writes(found: Assignment) -> List<Hazard> {
  tolerances = List.filled_by(found.values.size, state => reading.tolerance(found, state))
  var hazards = List<Hazard>()
  for step in found.problem.distinct_transitions() {
    for state, value in found.values {
      if state == step.from or state == step.to { continue }
      nearest = (value & found.values[step.from]) | found.values[step.to]
      if word.distance(nearest, value) <= tolerances[state] {
        hazards.push(:interrupted_write(step.from, step.to, nearest, state))
      }
    }
  }

  hazards
}
