import ./generate
import ./parse
import ./plain
import ./vary

// Gives the searches this many slices each.
pub fn solve_within(asked: Problem, slices: Int) -> Outcome {
  var done = 0
  solve(asked, () => {
    done += 1
    done == slices
  })
}

// This is about a tenth of the work that the default --time allows.
const good_time = 500

// Expects each seed's problem to be decided in good time, and any answer to meet it. Returns the
// seeds of those that are impossible. Tests fix their seeds, since no search is quick on every
// problem that could be drawn.
fn impossible_among(seeds: [Int], problem_for: fn(Int) -> Problem) -> List<Int> {
  var impossible = List<Int>()
  for seed in seeds {
    asked = problem_for(seed)
    outcome = solve_within(asked, good_time)
    expect (seed, outcome is :undecided) == (seed, false)
    if outcome is :solved(found) {
      expect (seed, plain.is_met(asked, found.values)) == (seed, true)
    } else {
      impossible.push(seed)
    }
  }

  impossible
}

fn seeds_below(end: Size) -> List<Int> { List.filled_by(end, seed => seed) }

test "given time, it decides a problem as the plain search does" (seed: u64) {
  asked = generate.each_small_problem(seed)
  match solve(asked, () => false) {
    :solved(found) => expect plain.is_met(asked, found.values)
    :impossible(_) => expect plain.solve(asked) is none
    :undecided => expect false
  }
}

test "a solvable problem that's stopped early is undecided" {
  // The best known code of this kind has 40 words, and is hard to find.
  var slices = 0
  outcome = solve(generate.uniform_problem(10, 40, 4), () => {
    slices += 1
    slices == 3
  })

  expect outcome is :undecided and slices == 3
}

test "a problem with a planted solution is never called impossible" {
  set_time_limit(120s)
  var solved = 0
  for seed in 0..500 {
    asked = generate.planted_problem(seed)
    outcome = solve(asked, () => true)
    expect (seed, outcome is :impossible(_)) == (seed, false)
    if outcome is :solved(found) {
      expect plain.is_met(asked, found.values)
      solved += 1
    }
  }

  // That's with only one slice of each search.
  expect solved >= 475
}

// The proofs don't say that what a search proposes will pass the check, which panics if it doesn't.
test "each search's answer passes the check, with dozens of states" (seed: u64) {
  set_time_limit(120s)
  asked = generate.planted_problem(seed, most_states: 40, has_guards: each(false, true))
  needed = Demands.of(asked)
  expect bounds.find_obstacle(needed) is none
  var repairer = Repairer(needed, repair.first_guess(needed)), backtracker = Backtracker(needed)
  if repairer.advance(needed, slice) is some(values) { expect plain.is_met(asked, values) }
  progress = backtracker.advance(needed, slice)
  expect progress is not :exhausted
  if progress is :found(values) { expect plain.is_met(asked, values) }
}

test "a state that needs every bit set for its transition gets them" {
  // Only 0xFF will do for S2, and there's plenty of room for the rest.
  asked = parse.problem_from("""
    width 8
    state S1
    state S2
    state S3
    state S4 = 0x3D
    state S5
    state S6
    state S7
    state S8
    state S9
    state S10
    apart S5 * 3
    apart S2 * 3
    apart S10 S2 4
    clear S2 -> S4
    clear S5 -> S9
    """)
  expect solve_within(asked, good_time) is :solved(found) and found.values[1] == 0xff
}

test "every planted problem of up to 16 states is solved in good time" {
  set_time_limit(120s)
  expect impossible_among(seeds_below(1000), seed => generate.planted_problem(seed, 16)) == []
}

test "every planted problem with guards is solved in good time" {
  set_time_limit(120s)
  impossible =
    impossible_among(seeds_below(500), seed => generate.planted_problem(seed, 12, has_guards: true))
  expect impossible == []
}

test "every planted problem with tolerances is solved in good time" {
  set_time_limit(120s)
  impossible = impossible_among(
    seeds_below(500),
    seed => generate.planted_problem(seed, 12, has_guards: seed % 2 == 0, has_tolerances: true),
  )
  expect impossible == []
}

test "a chain that only fits if one of its ends is blank is solved in good time" {
  // S0 to S10 takes 17 bits, and only 4 to 20 ones are a safe distance from both blank values.
  asked = parse.problem_from(
    """
      width 24
      clear S0 -> S3 -> S10
      clear S0 -> S5
      clear S1 -> S4
      clear S2 -> S6
      clear S2 -> S7
      apart * * 3
      apart S0 S10 14
      tolerate * 3
      """
      + List.filled_by(11, state => "\nstate S{state}").join("")
  )
  expect solve_within(asked, good_time) is :solved(found)
    and (found.values[0] == 0xff_ffff or found.values[10] == 0)
}

test "states that are no part of a conflict don't hide it" {
  // S6 needs 9 ones and S4 needs 7 more, but S0 already has all 16.
  asked = parse.problem_from("""
    width 16
    state S0 = 0xFFFF
    state S1
    state S3
    state S4
    state S5
    state S6
    state S9 = 0x0676
    state S10 = 0x0000
    apart S6 * 7
    apart S10 S6 9
    clear S0 -> S3 -> S5
    clear S4 -> S6
    """)
  expect solve_within(asked, good_time) is :impossible(_)
}

test "every everyday problem is decided in good time, whether or not it has a solution" {
  set_time_limit(120s)
  impossible = impossible_among(seeds_below(2000), seed => generate.everyday_problem(seed))

  // There are plenty of each kind.
  expect 400 <= impossible.size <= 1600
}

fn correcting_a_bit(seed: Int) -> Problem {
  vary.with_tolerances(generate.everyday_problem(seed), _ => 1)
}

// This one has 20 states 3 bits apart in 8, which is the most that fit. No count rules it out, so
// it has a test of its own, with more time.
const full_word_seed = 344

test "every everyday problem whose firmware corrects a bit is decided in good time" {
  set_time_limit(120s)
  seeds = seeds_below(500).filter(seed => seed != full_word_seed)
  solved = seeds.size - impossible_among(seeds, seed => correcting_a_bit(seed)).size
  expect 100 <= solved <= 400
}

test "an everyday problem that fills its word is ruled out in a quarter of the default time" {
  set_time_limit(120s)
  expect solve_within(correcting_a_bit(full_word_seed), 1200) is :impossible(:every_choice_failed)
}

test "every life cycle with guards is decided in good time" {
  set_time_limit(120s)
  expect impossible_among(seeds_below(300), seed => generate.life_cycle(seed)).size <= 100
}
