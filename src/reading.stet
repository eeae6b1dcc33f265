// Which damaged values can safely be read as which state.
//
// Correcting a value gives up some protection: if anything within 3 bits of APPROVED is read as
// APPROVED, every other state is 3 flips closer to being taken for it. So a state only tolerates as
// many flips as it has to spare beyond its required gaps, its guards and its margin from blank
// memory. If the firmware's own number is given, the values have already left room for it, though
// it may reach into the margin.
import ./assignment { Assignment }
import ./blank
import ./word

// Returns how many flipped bits a value may have, and still be read as the state. This is the
// number that's printed, whether or not it was given.
pub fn tolerance(found: Assignment, state: Int) -> Int {
  require 0 <= state < found.values.size
  spec given = found.problem.states[state].given_tolerance
  claim result >= 0
  claim if given is some(flips) { result == flips }
  claim given is not none or every other in 0..found.values.size {
    other == state or leaves_room(found, state, result, other)
  }

  claim given is not none or result == 0 or keeps_margin(found, state, result)
  claim keeps_guards(found, state, result)

  // Unless it's given, it's as large as it can be.
  claim given is not none
    or 2 * (result + 1) >= found.problem.width
    or not keeps_margin(found, state, result + 1)
    or not keeps_guards(found, state, result + 1)
    or any other in 0..found.values.size {
      other != state and not leaves_room(found, state, result + 1, other)
    }

  if found.problem.states[state].given_tolerance is some(flips) { return flips }
  var most = (found.problem.width - 1) / 2
  for other, value in found.values {
    invariant most >= 0

    if other == state { continue }
    bits = word.distance(found.values[state], value)
    most = min(most, min((bits - 1) / 2, bits - found.problem.gap(state, other)))

    // A given tolerance may reach more than halfway.
    most = min(most, bits - found.problem.given_tolerance(other) - 1)
  }

  margin = blank.margin(found.problem, state)
  for value in blank.values(found.problem.width) {
    if found.values[state] == value { continue }
    most = min(most, max(word.distance(found.values[state], value) - margin, 0))
  }

  for step in found.problem.guarded {
    if step.bits[state] > 0 {
      most = min(most, found.clearance(step, state) - step.bits[state])
    }
  }

  most
}

spec fn leaves_room(found: Assignment, state: Int, flips: Int, other: Int) -> Bool {
  bits = word.distance(found.values[state], found.values[other])
  2 * flips < bits
    and flips + found.problem.given_tolerance(other) < bits
    and bits - flips >= found.problem.gap(state, other)
}

spec fn keeps_margin(found: Assignment, state: Int, flips: Int) -> Bool {
  every value in blank.values(found.problem.width) {
    found.values[state] == value
      or word.distance(found.values[state], value) - flips >= blank.margin(found.problem, state)
  }
}

spec fn keeps_guards(found: Assignment, state: Int, flips: Int) -> Bool {
  every step in found.problem.guarded {
    step.bits[state] == 0 or found.clearance(step, state) - flips >= step.bits[state]
  }
}

// Returns the state that a value is read as, or none if it's too damaged.
pub fn state_of(found: Assignment, value: u64) -> Int? {
  // The answer is the state whose tolerance covers the value, so there's never more than one.
  claim if result is some(state) { 0 <= state < found.values.size }
  claim every state in 0..found.values.size {
    (result == state) == (word.distance(value, found.values[state]) <= tolerance(found, state))
  }

  // Had the value started as any other state, it would have taken the required number of flips.
  claim if result is some(state) {
    every other in 0..found.values.size {
      other == state or word.distance(value, found.values[other]) >= found.problem.gap(state, other)
    }
  }

  // Blank memory is only ever read as a state whose constant it is.
  claim if result is some(state) and (value == 0 or value == word.low_bits(found.problem.width)) {
    found.values[state] == value
  }

  // Had the value started as blank memory that isn't the state's own constant, it would have taken
  // the state's margin in flips, unless the constant, less any given tolerance, is nearer.
  claim if result is some(state) {
    every start in blank.values(found.problem.width) { is_clear_of(found, state, value, start) }
  }

  // Had the value started as anything that a guarded transition can leave, it would have taken the
  // guard's number of flips.
  claim if result is some(state) {
    every step in found.problem.guarded {
      every left: u64 {
        if word.can_leave(found.values[step.from], found.values[step.to], left) {
          word.distance(value, left) >= step.bits[state]
        }
      }
    }
  }

  for state, exact in found.values {
    if word.distance(value, exact) <= tolerance(found, state) {
      proof stays_clear_of(found, state, value, 0)
      proof stays_clear_of(found, state, value, word.low_bits(found.problem.width))
      prove every step in found.problem.guarded {
        every left: u64 {
          if word.can_leave(found.values[step.from], found.values[step.to], left) {
            word.distance(value, left) >= step.bits[state]
          }
        }
      } by {
        word.clearance_is_to_nearest(exact, found.values[step.from], found.values[step.to], left)

        // The way from what's left to the constant is no shorter through the damaged word.
        word.no_shortcut(exact, value, left)
      }

      return state
    }
  }

  none
}

// A word that's within the margin is only corrected if the firmware is said to do that.
spec fn is_clear_of(found: Assignment, state: Int, value: u64, start: u64) -> Bool {
  require 0 <= state < found.values.size

  margin = blank.margin(found.problem, state)
  found.values[state] == start
    or word.distance(value, start) >= margin
    or (word.distance(found.values[state], start) - found.problem.given_tolerance(state) < margin
      and (value == found.values[state] or found.problem.given_tolerance(state) > 0))
}

proof fn stays_clear_of(found: Assignment, state: Int, value: u64, start: u64) {
  require 0 <= state < found.values.size, blank.values(found.problem.width).has(start)
  require word.distance(value, found.values[state]) <= tolerance(found, state)
  claim value == found.values[state] or value != start
  claim is_clear_of(found, state, value, start)

  flips = tolerance(found, state)
  bits = word.distance(found.values[state], start)
  prove flips > 0 or value == found.values[state]
  prove flips == 0
    or found.values[state] == start
    or bits - flips >= blank.margin(found.problem, state)
    or (found.problem.given_tolerance(state) > 0 and flips < bits)

  // The way from blank memory to the constant is no shorter through the damaged word.
  word.no_shortcut(found.values[state], value, start)
}
