import ./generate
import ./parse
import ./plain
import ./vary

fn two_states(value: u64, gap: Int) -> Assignment {
  asked = parse.problem_from("width 8\nstate A\nstate B\napart A B {gap}")
  Assignment.of(asked, [0, value]) else panic("they're too close")
}

test "only the bits beyond the required gap are tolerated, and less than half the distance" {
  expect tolerance(two_states(0xff, 8), 0) == 0
  expect tolerance(two_states(0xff, 6), 0) == 2
  expect tolerance(two_states(0xff, 1), 0) == 3
  expect tolerance(two_states(0x7f, 1), 0) == 3
  expect tolerance(two_states(0x01, 1), 0) == 0
}

test "a value halfway between two states is read as neither" {
  found = two_states(0xff, 1)
  expect [u64(0x07), 0x0f, 0x1f].map(value => state_of(found, value)) == [0, none, 1]
}

test "blank memory is rejected, and it takes a state's margin to damage it into one" (seed: u64) {
  asked = generate.each_small_problem(seed)
  values = plain.solve(asked) else return

  // The plain search always starts from zero, so this also tries the inverse of its answer.
  inverted = each(plain.blanks(asked))
  found = Assignment.of(asked, values.map(value => value ^ inverted)) else return
  for start in plain.blanks(asked) {
    expect state_of(found, start) == found.values.find(start)
    for damage in 0..1 << asked.width {
      value = start ^ u64(damage)
      if state_of(found, value) is some(seen) and value != found.values[seen] {
        if found.values[seen] == start { continue }
        given = asked.states[seen].given_tolerance else 0
        is_cautioned = plain.flips(found.values[seen], start) - given < plain.margin(asked, seen)
        if is_cautioned and given > 0 { continue }
        expect plain.flips(0, u64(damage)) >= plain.margin(asked, seen)
      }
    }
  }
}

test "no damage short of the required gap turns one state into another" (seed: u64) {
  asked = each(generate.small_problem(seed), generate.tolerant_problem(seed))
  found = assignment.from_plain_search(asked) else return
  values = found.values
  for stored, value in values {
    expect state_of(found, value) == stored
    for damage in 0..1 << asked.width {
      if state_of(found, value ^ u64(damage)) is some(seen) and seen != stored {
        expect plain.flips(0, u64(damage)) >= asked.gap(stored, seen)
      }
    }
  }
}

test "a state only tolerates the bits that its guards have to spare" {
  // C is 7 bits from what A -> B can leave, and would tolerate 3 flips without a guard.
  (bits, expected) = each((0, 3), (4, 3), (5, 2), (7, 0))
  asked = parse.problem_from("width 16\nstate A\nstate B\nstate C\nclear A -> B")
  guarded = vary.with_guards(asked, (_, _, _) => bits)
  found = Assignment.of(guarded, [0xffff, 0x3f03, 0xc8f8]) else panic("they're too close")
  expect [0, 1, 2].map(state => tolerance(found, state)) == [3, 3, expected]
}

test "wherever a transition is cut, it takes a guard's flips to be read as its state" (seed: u64) {
  asked = each(generate.guarded_problem(seed), generate.tolerant_problem(seed))
  found = assignment.from_plain_search(asked) else return
  values = found.values
  for step in asked.guarded {
    for left in plain.leftovers(values[step.from], values[step.to]) {
      for damage in 0..1 << asked.width {
        if state_of(found, left ^ u64(damage)) is some(seen) {
          expect plain.flips(0, u64(damage)) >= step.bits[seen]
        }
      }
    }
  }
}

test "a given tolerance is used as it is, and another state's only gives way where they'd overlap" {
  // The two are 8 bits apart, so each would tolerate 3.
  (given, expected) = each((0, 3), (1, 3), (4, 3), (5, 2), (7, 0))
  asked = parse.problem_from("width 16\nstate A\nstate B")
  tolerant = vary.with_tolerances(asked, state => if state == 0 { given } else { none })
  found = Assignment.of(tolerant, [0x5aa5, 0xc33c]) else panic("they're too close")
  expect [0, 1].map(state => tolerance(found, state)) == [given, expected]
}
