import ./generate
import ./parse

test "the fewest bits to spare come first, and then the largest requirement" {
  asked = parse.problem_from("width 8\nstate A\nstate B\nstate C\napart A C 6\napart B C 6")
  found = Assignment.of(asked, [0, 1, 0x7e]) else panic("they're too close")
  expect pairs(found, 9) == [
    Pair { first: 0, second: 2, bits: 6, required: 6 },
    Pair { first: 0, second: 1, bits: 1, required: 1 },
    Pair { first: 1, second: 2, bits: 7, required: 6 },
  ]
}

test "a short list is the start of the full one" (seed: u64) {
  asked = generate.small_problem(seed)
  found = assignment.from_plain_search(asked) else return
  all = pairs(found, 100)
  expect all.size == asked.size() * (asked.size() - 1) / 2
  for count in 0..=all.size { expect pairs(found, count) == all[..count] }
}
