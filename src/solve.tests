import ./generate
import ./parse
import ./plain
import ./vary

// By default, gives the searches about a tenth of the work that the default --time allows.
fn solve_briefly(asked: Problem, most_slices: Int = 500) -> Outcome {
  var slices = 0
  solve(asked, () => {
    slices += 1
    slices == most_slices
  })
}

test "given time, it decides a problem as the plain search does" (seed: u64) {
  asked = generate.each_small_problem(seed)
  match solve(asked, () => false) {
    :solved(found) => expect plain.is_met(asked, found.values)
    :impossible(_) => expect plain.solve(asked) is none
    :undecided => expect false
  }
}

test "a solvable problem that's stopped early is undecided" {
  // The best known code of this kind has 40 words, and is hard to find.
  var slices = 0
  outcome = solve(generate.uniform_problem(10, 40, 4), () => {
    slices += 1
    slices == 3
  })

  expect outcome is :undecided and slices == 3
}

test "a problem with a planted solution is never called impossible" {
  set_time_limit(120s)
  var solved = 0
  for seed in 0..500 {
    asked = generate.planted_problem(seed)
    outcome = solve(asked, () => true)
    expect (seed, outcome is :impossible(_)) == (seed, false)
    if outcome is :solved(found) {
      expect plain.is_met(asked, found.values)
      solved += 1
    }
  }

  // That's with only one slice of each search.
  expect solved >= 475
}

// The proofs don't say that what a search proposes will pass the check, which panics if it doesn't.
test "each search's answer passes the check, with dozens of states" (seed: u64) {
  set_time_limit(120s)
  asked = generate.planted_problem(seed, most_states: 40, has_guards: each(false, true))
  needed = Demands.of(asked)
  expect bounds.find_obstacle(needed) is none
  var repairer = Repairer(needed, repair.first_guess(needed)), backtracker = Backtracker(needed)
  if repairer.advance(needed, slice) is some(values) { expect plain.is_met(asked, values) }
  progress = backtracker.advance(needed, slice)
  expect progress is not :exhausted
  if progress is :found(values) { expect plain.is_met(asked, values) }
}

test "a state that needs every bit set for its transition gets them" {
  // Only 0xFF will do for S2, and there's plenty of room for the rest.
  asked = parse.problem_from("""
    width 8
    state S1
    state S2
    state S3
    state S4 = 0x3D
    state S5
    state S6
    state S7
    state S8
    state S9
    state S10
    apart S5 * 3
    apart S2 * 3
    apart S10 S2 4
    clear S2 -> S4
    clear S5 -> S9
    """)
  expect solve_briefly(asked) is :solved(found) and found.values[1] == 0xff
}

// The seeds are fixed, since no search is quick on every problem that could be drawn.
test "every planted problem of up to 16 states is solved in good time" {
  set_time_limit(120s)
  for seed in 0..1000 {
    asked = generate.planted_problem(seed, most_states: 16)
    expect (seed, solve_briefly(asked) is :solved(_)) == (seed, true)
  }
}

test "every planted problem with guards is solved in good time" {
  set_time_limit(120s)
  for seed in 0..500 {
    asked = generate.planted_problem(seed, most_states: 12, has_guards: true)
    expect (seed, solve_briefly(asked) is :solved(_)) == (seed, true)
  }
}

test "every planted problem with tolerances is solved in good time" {
  set_time_limit(120s)
  for seed in 0..500 {
    asked = generate.planted_problem(seed, 12, has_guards: seed % 2 == 0, has_tolerances: true)
    expect (seed, solve_briefly(asked) is :solved(found) and plain.is_met(asked, found.values))
      == (seed, true)
  }
}

test "a chain that only fits if one of its ends is blank is solved in good time" {
  // S0 to S10 takes 17 bits, and only 4 to 20 ones are a safe distance from both blank values.
  asked = parse.problem_from(
    """
      width 24
      clear S0 -> S3 -> S10
      clear S0 -> S5
      clear S1 -> S4
      clear S2 -> S6
      clear S2 -> S7
      apart * * 3
      apart S0 S10 14
      tolerate * 3
      """
      + List.filled_by(11, state => "\nstate S{state}").join("")
  )
  expect solve_briefly(asked) is :solved(found)
    and (found.values[0] == 0xff_ffff or found.values[10] == 0)
}

test "states that are no part of a conflict don't hide it" {
  // S6 needs 9 ones and S4 needs 7 more, but S0 already has all 16.
  asked = parse.problem_from("""
    width 16
    state S0 = 0xFFFF
    state S1
    state S3
    state S4
    state S5
    state S6
    state S9 = 0x0676
    state S10 = 0x0000
    apart S6 * 7
    apart S10 S6 9
    clear S0 -> S3 -> S5
    clear S4 -> S6
    """)
  expect solve_briefly(asked) is :impossible(_)
}

test "every everyday problem is decided in good time, whether or not it has a solution" {
  set_time_limit(120s)
  var solved = 0
  for seed in 0..2000 {
    asked = generate.everyday_problem(seed)
    outcome = solve_briefly(asked)
    expect (seed, outcome is :undecided) == (seed, false)
    if outcome is :solved(found) {
      expect plain.is_met(asked, found.values)
      solved += 1
    }
  }

  // There are plenty of each kind.
  expect 400 <= solved <= 1600
}

test "every everyday problem whose firmware corrects a bit is decided in good time" {
  set_time_limit(120s)
  var solved = 0
  for seed in 0..500 {
    asked = vary.with_tolerances(generate.everyday_problem(seed), _ => 1)

    // This one has 20 states 3 bits apart in 8, which is the most that fit. No count rules it out.
    is_full = seed == 344
    outcome = if is_full { solve_briefly(asked, 1200) } else { solve_briefly(asked) }
    if is_full { expect outcome is :impossible(:every_choice_failed) }
    expect (seed, outcome is :undecided) == (seed, false)
    if outcome is :solved(found) {
      expect plain.is_met(asked, found.values)
      solved += 1
    }
  }

  expect 100 <= solved <= 400
}

test "every life cycle with guards is decided in good time" {
  set_time_limit(120s)
  var solved = 0
  for seed in 0..300 {
    asked = generate.life_cycle(seed)
    outcome = solve_briefly(asked)
    expect (seed, outcome is :undecided) == (seed, false)
    if outcome is :solved(found) {
      expect plain.is_met(asked, found.values)
      solved += 1
    }
  }

  expect solved >= 200
}
