import random
import ./generate
import ./plain
import ./problem { GuardedStep, State }
import ./vary

// Returns the plain search's answer, or none if the problem has no solution.
pub fn from_plain_search(asked: Problem) -> Assignment? {
  values = try plain.solve(asked)
  Assignment.of(asked, values) else panic("the plain search's answer was refused")
}

// NEW has shipped, and is cleared to OLD, which is at least 3 bits from BAD.
fn accepts(values: [u64]) -> Bool {
  states: List<State> = [
    State { name: "NEW", shipped: 0b0111 },
    State { name: "OLD" },
    State { name: "BAD" },
  ]
  var problem = Problem(4, states)
  problem.add_transition(0, 1)
  problem.separate(1, 2, 3)
  Assignment.of(problem, values) is not none
}

test "values that meet every requirement are accepted" { expect accepts([0b0111, 0b0011, 0b1000]) }

test "each kind of mistake is refused" {
  expect not accepts([0b0111, 0b0011])            // A value is missing.
  expect not accepts([0b0111, 0b0011, 0b1_1000])  // BAD is too wide.
  expect not accepts([0b1111, 0b0011, 0b1000])    // NEW has changed.
  expect not accepts([0b0111, 0b1011, 0b0100])    // OLD needs a bit set.
  expect not accepts([0b0111, 0b0011, 0b0000])    // BAD is too close to OLD.
  expect not accepts([0b0111, 0b0111, 0b1000])    // Two states share a value.
}

test "a guard is kept only if every value that its transition can leave is far enough" (
  from: u8,
  cleared: u8,
  value: u8,
) {
  values: List<u64> = [from, from & ~cleared, value]
  if Set.of(values).size < 3 { return }
  bits = each(1..9)
  var problem = generate.uniform_problem(8, 3, 1)
  problem.add_transition(0, 1)
  problem.add_guards(GuardedStep { from: 0, to: 1, bits: [0, 0, u8(bits)] })
  expect (Assignment.of(problem, values) is not none)
    == plain.leftovers(values[0], values[1]).all(left => plain.flips(left, value) >= bits)
}

test "a tolerance is accepted only if every word that it corrects is safe to read" (seed: u64) {
  asked = generate.tolerant_problem(seed)
  exact = vary.with_tolerances(asked, _ => none)
  var rng = random.new(~seed)
  for _ in 0..50 {
    values = asked.states.map(state => state.shipped else u64(rng.below(1 << asked.width)))
    is_safe = plain.is_met(exact, values) and plain.is_every_word_safe(asked, values)
    expect (Assignment.of(asked, values) is not none) == is_safe
    expect plain.is_met(asked, values) == is_safe
  }
}
