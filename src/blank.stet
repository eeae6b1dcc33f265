// Blank memory is what's there before any state is written, or after it has been wiped or erased.
import ./problem { Gap, Problem }
import ./word { Width }

// All zeros, and then all ones.
pub fn values(width: Width) -> [u64; 2] {
  claim result[0] == 0 and result[1] == (1 << width) - 1

  [0, word.low_bits(width)]
}

// Returns how far a state should be from blank memory, which is never a requirement. That's the
// smallest gap that's listed between it and another state, or 1 if there's none.
pub fn margin(asked: Problem, state: Int) -> Gap {
  require 0 <= state < asked.size()
  claim every other in 0..asked.size() {
    not has_listed_gap(asked, state, other) or result <= asked.listed_gap(state, other)
  }

  claim if any other in 0..asked.size() { has_listed_gap(asked, state, other) } {
    any other in 0..asked.size() { other != state and result == asked.listed_gap(state, other) }
  } else {
    result == 1
  }

  var least: Gap? = none
  for other in 0..asked.size() {
    invariant every done in 0..other {
      not has_listed_gap(asked, state, done)
        or (least is some(gap) and gap <= asked.listed_gap(state, done))
    }

    if other == state or asked.listed_gap(state, other) == 0 { continue }
    gap = asked.gap(state, other)
    least = min(least else gap, gap)
  }

  least else 1
}

spec fn has_listed_gap(asked: Problem, a: Int, b: Int) -> Bool {
  a != b and asked.listed_gap(a, b) > 0
}

// Says whether a state may be this many bits from a blank value. Firmware must never correct blank
// memory to a state, though it may be the state's constant.
pub fn is_safe_distance(bits: Int, given_tolerance: Int) -> Bool {
  bits == 0 or bits > given_tolerance
}

// Says whether a state's value is a safe distance from both blank values.
pub fn is_safe(value: u64, given_tolerance: Int, width: Width) -> Bool {
  given_tolerance == 0
    or (is_safe_distance(word.distance(value, 0), given_tolerance)
      and is_safe_distance(word.distance(value, word.low_bits(width)), given_tolerance))
}

test "just the distances that are corrected are unsafe" {
  expect List.filled_by(17, bits => bits).filter(bits => not is_safe_distance(bits, 2)) == [1, 2]
}

expect values(1) == [0, 1] and values(12) == [0, 0xfff] and values(64) == [0, u64.max_value()]
