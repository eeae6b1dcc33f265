import ./parse
import ./plain

fn demands_for(lines: Str) -> Demands {
  Demands.of(parse.problem_from("width 8\nstate A\nstate B\nstate C\nstate D\n{lines}"))
}

test "gaps add up along a chain" {
  demands = demands_for("clear A -> B -> C -> D\napart A C 5\napart C D 2")
  expect demands.gaps[0] == [0, 1, 5, 7]
  expect demands.ranks[1] == [:below, :unrelated, :above, :above]
  expect (demands.longest_chain(2, :below), demands.longest_chain(2, :above)) == (5, 2)
}

test "a way back to the same state is an obstacle" {
  expect demands_for("clear A -> B -> A") fails Obstacle.cycle(0, 1)
  expect demands_for("clear A -> B -> C -> D -> A") fails Obstacle.cycle(_, _)
}

test "a chain can use every bit of the word, and no more" {
  expect demands_for("clear A -> B -> C\napart * * 4").gaps[0][2] == 8
  expect demands_for("clear A -> B -> C -> D\napart * * 3") fails Obstacle.long_chain(0, 3, 9)
}

test "nothing is demanded that a solution doesn't have" (seed: u64) {
  asked = plain.small_problem(seed)
  values = plain.solve(asked) else return
  demands = Demands.of(asked)
  for a, from in values {
    for b, to in values {
      expect plain.flips(from, to) >= demands.gaps[a][b]
      if demands.ranks[a][b] == :above { expect from | to == from }
    }
  }
}
