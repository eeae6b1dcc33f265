import ./generate
import ./parse
import ./plain
import ./vary

fn demands_for(lines: Str) -> Demands {
  Demands.of(parse.problem_from("width 8\nstate A\nstate B\nstate C\nstate D\n{lines}"))
}

test "gaps add up along a chain" {
  demands = demands_for("clear A -> B -> C -> D\napart A C 5\napart C D 2")
  expect demands.gaps[0] == [0, 1, 5, 7]
  expect demands.ranks[1] == [:below, :unrelated, :above, :above]
  expect (demands.longest_chain(2, :below), demands.longest_chain(2, :above)) == (5, 2)
}

test "a way back to the same state is an obstacle" {
  expect demands_for("clear A -> B -> A") fails Obstacle.cycle(0, 1)
  expect demands_for("clear A -> B -> C -> D -> A") fails Obstacle.cycle(_, _)
}

test "a chain can use every bit of the word, and no more" {
  expect demands_for("clear A -> B -> C\napart * * 4").gaps[0][2] == 8
  expect demands_for("clear A -> B -> C -> D\napart * * 3") fails Obstacle.long_chain(0, 3, 9)
}

// Guards one state during the transition from A to B.
fn guarded_demands(lines: Str, guarded: Int, bits: Int) -> Demands {
  Demands.of(
    vary.with_guards(
      parse.problem_from("width 8\n{lines}\nclear A -> B"),
      (from, to, state) => if (from, to, state) == (0, 1, guarded) { bits } else { 0 },
    )
  )
}

test "a guard is a gap to both ends, and adds up along a chain" {
  demands = guarded_demands("state A\nstate B\nstate C\nstate D\nclear B -> C -> D", 2, 3)
  expect demands.gaps[2] == [4, 3, 0, 1] and demands.gaps[0] == [0, 1, 4, 5]
}

test "a guarded state that's on the way is an obstacle, even if its gaps wouldn't fit either" {
  lines = "state A\nstate B\nstate C\nstate D\nclear A -> C -> D -> B"
  (state, bits) = (each(2, 3), each(1, 8))
  expect guarded_demands(lines, state, bits) fails Obstacle.guarded_on_the_way(state, 0, 1)
}

test "a guard that three shipped values break is an obstacle" {
  lines = "state A = 0x3F\nstate B = 0x03\nstate C = 0x46"
  expect guarded_demands(lines, 2, 2).gaps[2] == [2, 2, 0]
  expect guarded_demands(lines, 2, 3) fails Obstacle.shipped_breaks_guard(2, 0, 1, 2, 3)
  expect guarded_demands(lines, 2, 8) fails Obstacle.shipped_breaks_guard(2, 0, 1, 2, 8)
}

test "nothing is demanded that a solution doesn't have" (seed: u64) {
  asked = generate.each_small_problem(seed)
  values = plain.solve(asked) else return
  demands = Demands.of(asked)
  for a, from in values {
    for b, to in values {
      expect plain.flips(from, to) >= demands.gaps[a][b]
      if demands.ranks[a][b] == :above { expect from | to == from }
    }
  }
}

// Firmware corrects this many flips of A, B and C.
fn tolerant_demands(lines: Str, given: [Int]) -> Demands {
  asked = parse.problem_from("width 8\nstate A\nstate B\nstate C\n{lines}")
  Demands.of(vary.with_tolerances(asked, state => given[state]))
}

test "a gap holds after either state is corrected, and no word is corrected to both" {
  expect tolerant_demands("apart * * 4", [1, 2, 0]).gaps == [[0, 6, 5], [6, 0, 6], [5, 6, 0]]
  expect tolerant_demands("", [3, 2, 0]).gaps == [[0, 6, 4], [6, 0, 3], [4, 3, 0]]
}

test "a guard holds after its state is corrected" {
  expect tolerant_demands("clear A -> B\nguard C 3", [1, 1, 2]).guarded[0].bits == [0, 0, 5]
}

test "a tolerance that needs more bits than the word has is an obstacle" {
  expect tolerant_demands("apart A B 7", [0, 2, 0]) fails Obstacle.wide_pair(1, 0, 9)
  expect tolerant_demands("clear A -> B\nguard C 7", [0, 0, 2]) fails Obstacle.wide_guard(
    2,
    0,
    1,
    9,
  )
}
