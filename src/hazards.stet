// Ways to be read as the wrong state that take no flipped bit, so that distances don't cover them.
import ./assignment { Assignment }
import ./reading
import ./word

pub type Hazard =
  | blank_memory(value: u64, read_as: Int)
  | interrupted_write(from: Int, to: Int, value: u64, read_as: Int)

pub fn in_assignment(found: Assignment) -> List<Hazard> {
  blank_memory(found) + interrupted_writes(found)
}

// A user who ships all zeros or all ones as a state means it to be read that way.
fn blank_memory(found: Assignment) -> List<Hazard> {
  var hazards = List<Hazard>()
  for blank in [u64(0), word.low_bits(found.problem.width)] {
    if reading.state_of(found, blank) is some(state)
        and found.problem.states[state].shipped != blank {
      hazards.push(:blank_memory(blank, state))
    }
  }

  hazards
}

// If the power fails during a transition, any subset of its bits may have been cleared.
fn interrupted_writes(found: Assignment) -> List<Hazard> {
  tolerances = List.filled_by(found.values.size, state => reading.tolerance(found, state))
  var hazards = List<Hazard>(), seen = Set<(Int, Int)>()
  for step in found.problem.transitions {
    if not seen.add((step.from, step.to)) { continue }
    for state, value in found.values {
      if state == step.from or state == step.to { continue }
      nearest = (value & found.values[step.from]) | found.values[step.to]
      if word.distance(nearest, value) <= tolerances[state] {
        hazards.push(:interrupted_write(step.from, step.to, nearest, state))
      }
    }
  }

  hazards
}
