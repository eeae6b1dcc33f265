import random
import ./generate
import ./parse
import ./plain

fn hazards_for(lines: Str, values: [u64]) -> List<Hazard> {
  asked = parse.problem_from("width 8\n{lines}")
  in_assignment(Assignment.of(asked, values) else panic("not a solution"))
}

test "a blank value is a hazard unless it was shipped as that state" {
  expect hazards_for("state A\nstate B", [0xff, 0x00])
    == [:blank_memory(0, 1), :blank_memory(0xff, 0)]
  expect hazards_for("state A\nstate B", [0x01, 0xff]) == [:blank_memory(0xff, 1)]
  expect hazards_for("state A = 1\nstate B = 255", [0x01, 0xff]).is_empty()
  expect hazards_for("state A\nstate B", [0x0f, 0xf0]).is_empty()
}

test "a state within its margin of a blank value is a hazard, whether or not another holds it" {
  lines = "state A = 0xFE\nstate B\nstate C\napart * * 3"
  expect hazards_for(lines, [0xfe, 0x30, 0x01])
    == [:near_blank(0, 2, 1), :near_blank(0, 1, 2), :near_blank(0xff, 1, 0)]
  expect hazards_for(lines, [0xfe, 0x07, 0x00]) == [:blank_memory(0, 2), :near_blank(0xff, 1, 0)]
  expect hazards_for("state A = 0\nstate B\nstate C\napart B C 3", [0, 0x01, 0x0e])
    == [:near_blank(0, 1, 1)]
  expect hazards_for("state A\nstate B\nstate C\napart A C 3", [0x01, 0, 0x06])
    == [:near_blank(0, 1, 0), :blank_memory(0, 1), :near_blank(0, 2, 2)]
}

// Damages blank memory in every way, and returns the fewest flips that are read as the state.
fn fewest_flips(found: Assignment, start: u64, state: Int) -> Int? {
  List
    .filled_by(1 << found.problem.width, value => u64(value))
    .filter(value => reading.state_of(found, value) == state)
    .map(value => plain.flips(value, start))
    .min()
}

test "blank memory needs a state's margin in flips, or a hazard has the exact number" (seed: u64) {
  asked = generate.each_small_problem(seed)
  var rng = random.new(~seed)
  for _ in 0..50 {
    values = asked.states.map(state => state.shipped else u64(rng.below(1 << asked.width)))
    found = Assignment.of(asked, values) else continue
    var expected = List<Hazard>()
    for start in plain.blanks(asked) {
      for state, value in values {
        if value == start {
          if asked.states[state].shipped is none { expected.push(:blank_memory(start, state)) }
        } else if fewest_flips(found, start, state) is some(flips)
            and flips < plain.margin(asked, state) {
          expected.push(:near_blank(start, flips, state))
        }
      }
    }

    expect in_assignment(found).filter(hazard => hazard is not :interrupted_write(_, _, _, _))
      == expected
  }
}

test "a transition that skips a state can stop on it" {
  lines =
    "state NEW\nstate OK\nstate BAD\nclear NEW -> OK -> BAD\nclear NEW -> BAD\nclear NEW -> BAD"
  expect hazards_for(lines, [0x3f, 0x1f, 0x0f]) == [:interrupted_write(0, 2, 0x1f, 1)]
}

test "it finds just the misreadings that trying every partial write does" (seed: u64) {
  asked = each(generate.small_problem(seed), generate.tolerant_problem(seed))
  found = assignment.from_plain_search(asked) else return
  values = found.values
  var expected = Set<(Int, Int, Int)>(), reported = Set<(Int, Int, Int)>()
  for step in asked.transitions {
    for cleared in 0..1 << asked.width {
      partial = values[step.from] & ~(u64(cleared) & ~values[step.to])
      if reading.state_of(found, partial) is some(state)
          and state != step.from
          and state != step.to {
        expected.add((step.from, step.to, state))
      }
    }
  }

  for hazard in interrupted_writes(found) {
    if hazard is :interrupted_write(from, to, _, state) { reported.add((from, to, state)) }
  }

  expect reported == expected
}
