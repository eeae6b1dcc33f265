// Blank memory is what's there before any state is written, or after it has been wiped or erased.
import ./problem { Gap, Problem }
import ./word { Width }

// All zeros, and then all ones.
pub fn values(width: Width) -> [u64; 2] {
  claim result[0] == 0 and result[1] == (1 << width) - 1

  [0, word.low_bits(width)]
}

// Returns how far a state should be from blank memory. That's the smallest gap that's required
// between it and another state, or 1 if it's alone.
pub fn margin(asked: Problem, state: Int) -> Gap {
  require 0 <= state < asked.size()
  claim every other in 0..asked.size() { other == state or result <= asked.gap(state, other) }
  claim if asked.size() == 1 {
    result == 1
  } else {
    any other in 0..asked.size() { other != state and result == asked.gap(state, other) }
  }

  if asked.size() == 1 { return 1 }
  var least = asked.gap(state, if state == 0 { 1 } else { 0 })
  for other in 0..asked.size() {
    if other != state { least = min(least, asked.gap(state, other)) }
  }

  least
}

expect values(1) == [0, 1] and values(12) == [0, 0xfff] and values(64) == [0, u64.max_value()]
