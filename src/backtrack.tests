import random
import ./generate
import ./plain
import ./problem { Problem }

fn is_solvable(asked: Problem, budget: Int = 1_000_000) -> Bool {
  needed = Demands.of(asked) catch _ { return false }
  var search = Backtracker(needed)
  loop {
    match search.advance(needed, budget) {
      :found(values) => {
        expect plain.is_met(asked, values)
        return true
      }
      :exhausted => return false
      :paused => {}
    }
  }
}

test "it agrees with the plain search, however often it pauses" (seed: u64) {
  asked = generate.each_small_problem(seed)
  expect is_solvable(asked, each(1, 1_000_000)) == (plain.solve(asked) is not none)
}

test "it agrees with the plain search, whichever states it takes to be the hardest" (seed: u64) {
  asked = generate.each_small_problem(seed)
  needed = Demands.of(asked) catch _ { return }
  var rng = random.new(~seed)
  var search = Backtracker.by_difficulty(needed, List.filled_by(asked.size(), _ => rng.below(5)))
  match search.advance(needed, 1_000_000_000) {
    :found(values) => expect plain.is_met(asked, values)
    :exhausted => expect plain.solve(asked) is none
    :paused => expect false
  }
}

// A shortcut that's slightly wrong loses the only solution of very few problems.
test "it agrees with the plain search on thousands of problems" {
  set_time_limit(120s)
  for seed in 0..5000 {
    asked = generate.small_problem(seed)
    expect (seed, is_solvable(asked)) == (seed, plain.solve(asked) is not none)
  }
}

test "it agrees with the plain search on thousands of problems with guards" {
  set_time_limit(120s)
  for seed in 0..3000 {
    asked = generate.guarded_problem(seed)
    expect (seed, is_solvable(asked)) == (seed, plain.solve(asked) is not none)
  }
}

test "it agrees with the plain search on thousands of problems with tolerances" {
  set_time_limit(120s)
  for seed in 0..2000 {
    asked = generate.tolerant_problem(seed)
    expect (seed, is_solvable(asked)) == (seed, plain.solve(asked) is not none)
  }
}

// These are the known sizes of the largest binary codes, A(width, gap).
test "it finds the largest codes, and rules out larger ones" {
  (width, gap, most) =
    each((4, 1, 16), (5, 3, 4), (6, 3, 8), (7, 4, 8), (8, 5, 4), (9, 5, 6), (10, 6, 6), (64, 43, 2))
  expect is_solvable(generate.uniform_problem(width, most, gap))
  expect not is_solvable(generate.uniform_problem(width, most + 1, gap))
}

// The local search would find most of these first, and hide a mistake here.
test "it never runs out of choices on a wide problem with a planted solution" {
  set_time_limit(120s)
  for seed in 0..500 {
    asked = generate.planted_problem(seed)
    needed = Demands.of(asked)
    var search = Backtracker(needed)
    progress = search.advance(needed, 200_000)
    expect (seed, progress) != (seed, Progress.exhausted)
    if progress is :found(values) { expect plain.is_met(asked, values) }
  }
}
