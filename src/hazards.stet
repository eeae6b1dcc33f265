// What the report cautions about: ways to be read as the wrong state that the requirements don't
// cover.
import ./assignment { Assignment }
import ./blank
import ./problem { Gap, Transition }
import ./reading
import ./word

pub type Hazard =
  | blank_memory(value: u64, read_as: Int)
  | near_blank(value: u64, flips: Int, state: Int)
  | interrupted_write(from: Int, to: Int, value: u64, read_as: Int)
  | idle_guard(line: Int)  // This guard line covers nothing. It's the parser that finds these.

pub fn in_assignment(found: Assignment) -> List<Hazard> {
  // Blank memory needs a state's margin in flips, unless it's that state's constant or a hazard
  // says so.
  claim every value in blank.values(found.problem.width) { warns_of(found, value, result) }

  // Nor can an interrupted transition be read as a third state without one.
  claim every step in found.problem.transitions {
    every state in 0..found.values.size { is_reported(found, step, state, result) }
  }

  // A hazard's number is the flips that it takes for blank memory to be read as its state.
  claim every hazard in result { is_exact(found, hazard) }

  [zeros, ones] = blank.values(found.problem.width)
  margins = List.filled_by(found.values.size, state => blank.margin(found.problem, state))
  blank_memory(found, zeros, margins)
    + blank_memory(found, ones, margins)
    + interrupted_writes(found)
}

spec fn warns_of(found: Assignment, value: u64, hazards: [Hazard]) -> Bool {
  every state in 0..found.values.size {
    found.values[state] == value
      or flips_to_be_read(found, value, state) >= blank.margin(found.problem, state)
      or any hazard in hazards {
        hazard is :near_blank(start, _, seen) and start == value and seen == state
      }
  }
}

spec fn is_exact(found: Assignment, hazard: Hazard) -> Bool {
  if hazard is :near_blank(value, flips, state) {
    0 <= state < found.values.size and flips == flips_to_be_read(found, value, state)
  }
}

spec fn flips_to_be_read(found: Assignment, start: u64, state: Int) -> Int {
  require 0 <= state < found.values.size

  word.distance(found.values[state], start) - reading.tolerance(found, state)
}

// The claims above use `flips_to_be_read`, so this says that the decoder can't do it in fewer.
pub proof fn no_fewer_flips_will_do(found: Assignment, start: u64, state: Int, damaged: u64) {
  require 0 <= state < found.values.size
  claim if reading.state_of(found, damaged) == state {
    word.distance(damaged, start) >= flips_to_be_read(found, start, state)
  }

  // The way from `start` to the constant is no shorter through the damaged word.
  word.no_shortcut(found.values[state], damaged, start)
}

// A user who ships all zeros or all ones as a state means it to be read that way.
fn blank_memory(found: Assignment, value: u64, margins: [Gap]) -> List<Hazard> {
  proved require blank.values(found.problem.width).has(value), margins.size == found.values.size
  proved require every state, margin in margins { margin == blank.margin(found.problem, state) }
  claim warns_of(found, value, result)
  claim every hazard in result { is_exact(found, hazard) }

  var hazards = List<Hazard>()
  for state, constant in found.values {
    if constant == value {
      if found.problem.states[state].shipped is none { hazards.push(:blank_memory(value, state)) }
      continue
    }

    // A tolerance that isn't given never reaches into the margin.
    flips = word.distance(constant, value) - found.problem.given_tolerance(state)
    if flips < margins[state] { hazards.push(:near_blank(value, flips, state)) }
  }

  hazards
}

// If the power fails during a transition, any subset of its bits may have been cleared.
fn interrupted_writes(found: Assignment) -> List<Hazard> {
  // Each one's value can be left, and is read as its state.
  claim every hazard in result { is_misreading(found, hazard) }

  // Whatever can be left and is read as a third state has a hazard for that state.
  claim every step in found.problem.transitions {
    every state in 0..found.values.size { is_reported(found, step, state, result) }
  }

  tolerances = List.filled_by(found.values.size, state => reading.tolerance(found, state))
  var hazards = List<Hazard>()
  steps = found.problem.distinct_transitions()
  for at, step in steps {
    invariant every done in steps[..at] {
      every state in 0..found.values.size { is_reported(found, done, state, hazards) }
    }

    spec before = hazards
    for state, value in found.values {
      invariant every hazard in hazards { is_misreading(found, hazard) }
      invariant every hazard in before { hazards.has(hazard) }
      invariant every done in 0..state { is_reported(found, step, done, hazards) }

      if state == step.from or state == step.to { continue }
      nearest = (value & found.values[step.from]) | found.values[step.to]
      prove word.can_leave(found.values[step.from], found.values[step.to], nearest) by {
        word.clearance_is_to_nearest(value, found.values[step.from], found.values[step.to], nearest)
      }

      prove every left: u64 {
        if word.can_leave(found.values[step.from], found.values[step.to], left) {
          word.distance(left, value) >= word.distance(nearest, value)
        }
      }

      if word.distance(nearest, value) <= tolerances[state] {
        hazards.push(:interrupted_write(step.from, step.to, nearest, state))
      }
    }
  }

  hazards
}

spec fn is_misreading(found: Assignment, hazard: Hazard) -> Bool {
  hazard is :interrupted_write(from, to, value, state)
    and 0 <= from < found.values.size
    and 0 <= to < found.values.size
    and 0 <= state < found.values.size
    and word.can_leave(found.values[from], found.values[to], value)
    and word.distance(value, found.values[state]) <= reading.tolerance(found, state)
}

spec fn is_reported(found: Assignment, step: Transition, state: Int, hazards: [Hazard]) -> Bool {
  require step.from < found.values.size, step.to < found.values.size, 0 <= state < found.values.size

  state == step.from
    or state == step.to
    or (any hazard in hazards {
      hazard is :interrupted_write(from, to, _, seen)
        and from == step.from
        and to == step.to
        and seen == state
    })
    or every left: u64 {
      if word.can_leave(found.values[step.from], found.values[step.to], left) {
        word.distance(left, found.values[state]) > reading.tolerance(found, state)
      }
    }
}
