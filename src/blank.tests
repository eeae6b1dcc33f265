import random
import ./parse

fn margins_by_name(lines: [Text]) -> Map<Text, Int> {
  asked = parse.problem_from(lines.join("\n"))
  var margins = Map<Text, Int>()
  for at, state in asked.states { margins[state.name] = margin(asked, at) }
  margins
}

test "adding a state that no `apart` line covers changes no margin" (seed: u64) {
  var rng = random.new(seed), names = List.filled_by(rng.between(2, 6), state => "S{state}")
  var lines = names.map(name => "state {name}") + ["width 8"]
  for _ in 0..rng.below(8) {
    rng.shuffle(edit names)
    lines.push("apart {names[0]} {names[1]} {rng.between(1, 8)}")
  }

  var expected = margins_by_name(lines)
  expected["NEW"] = 1
  lines.insert(rng.below(lines.size), each("state NEW", "state NEW = 0\nclear S0 -> NEW"))
  expect margins_by_name(lines) == expected
}
