// Which damaged values can safely be read as which state.
//
// Correcting a value gives up some protection: if anything within 3 bits of APPROVED is read as
// APPROVED, every other state is 3 flips closer to being taken for it. So a state only tolerates as
// many flips as it has to spare beyond its required gaps.
import ./assignment { Assignment }
import ./word

// Returns how many flipped bits a value may have, and still be read as the state.
pub fn tolerance(found: Assignment, state: Int) -> Int {
  require 0 <= state < found.values.size
  claim result >= 0
  claim every other in 0..found.values.size {
    other == state or leaves_room(found, state, result, other)
  }

  // It's as large as it can be.
  claim 2 * (result + 1) >= found.problem.width or any other in 0..found.values.size {
    other != state and not leaves_room(found, state, result + 1, other)
  }

  var most = (found.problem.width - 1) / 2
  for other, value in found.values {
    if other == state { continue }
    bits = word.distance(found.values[state], value)
    most = min(most, min((bits - 1) / 2, bits - found.problem.gap(state, other)))
  }

  most
}

spec fn leaves_room(found: Assignment, state: Int, flips: Int, other: Int) -> Bool {
  bits = word.distance(found.values[state], found.values[other])
  2 * flips < bits and bits - flips >= found.problem.gap(state, other)
}

// Returns the state that a value is read as, or none if it's too damaged.
pub fn state_of(found: Assignment, value: u64) -> Int? {
  // The answer is the state whose tolerance covers the value, so there's never more than one.
  claim if result is some(state) { 0 <= state < found.values.size }
  claim every state in 0..found.values.size {
    (result == state) == (word.distance(value, found.values[state]) <= tolerance(found, state))
  }

  // Had the value started as any other state, it would have taken the required number of flips.
  claim if result is some(state) {
    every other in 0..found.values.size {
      other == state or word.distance(value, found.values[other]) >= found.problem.gap(state, other)
    }
  }

  for state, exact in found.values {
    if word.distance(value, exact) <= tolerance(found, state) { return state }
  }

  none
}
