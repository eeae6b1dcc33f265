import random
import ./generate
import ./parse
import ./plain
import ./problem { Gap, Problem }
import ./vary

fn first_solution(asked: Problem) -> Assignment {
  :solved(found) = solve.solve(asked, () => false) else panic("it should be solvable")
  found
}

fn widest(text: Str) -> List<u64> {
  widen(first_solution(parse.problem_from(text)), () => false).best.values
}

test "two states end up as far apart as the word allows" {
  width = each(1, 8, 64)
  values = widest("width {width}\nstate A\nstate B")
  expect plain.flips(values[0], values[1]) == width
}

test "six states in 32 bits reach the best possible distance" {
  asked = generate.uniform_problem(32, 6, 2)
  values = widen(first_solution(asked), () => false).best.values
  expect plain.is_met(generate.uniform_problem(32, 6, 18), values)
}

test "the last spare bit goes to the most dangerous pairs" {
  // Three distances in 8 bits add up to at most 16. The gaps ask for 11, and one round makes it 14.
  values = widest("width 8\nstate A\nstate B\nstate OK\napart OK * 5\napart A B 1")
  expect (plain.flips(values[2], values[0]), plain.flips(values[2], values[1])) == (7, 7)
}

test "two shipped values that are close don't hold the others back" {
  values = widest("width 16\nstate A = 0\nstate B = 1\nstate C")
  expect values[2].count_ones() == 8 and plain.flips(values[2], 1) == 9
}

// CLOSING has to be exactly halfway between two shipped values.
const squeezed = """
  width 32
  state ERASED = 0xFFFFFFFF
  state OPEN = 0xA5A5A5FF
  state CLOSED = 0xA5A5A500
  state CLOSING
  state UNVERIFIED
  state APPROVED
  apart * * 4
  clear OPEN -> CLOSING -> CLOSED
  clear UNVERIFIED -> APPROVED
  """

test "a state that has no room doesn't hold the others back" {
  set_time_limit(120s)
  more_states = List.filled_by(each(0, 6, 100), state => "\nstate S{state}").join("")
  values = widest(squeezed + more_states)
  for state in 4..values.size {
    expect plain.flips(values[state], 0) >= 10
    for other in 0..state { expect plain.flips(values[state], values[other]) >= 10 }
  }
}

fn unheld_blanks(asked: Problem, values: [u64]) -> List<u64> {
  plain.blanks(asked).filter(value => not values.has(value))
}

fn guards_of(asked: Problem) -> List<(Int, Int)> {
  var guards = List<(Int, Int)>()
  for at, step in asked.guarded {
    for state, bits in step.bits {
      if bits > 0 { guards.push((at, state)) }
    }
  }

  guards
}

test "in a small problem, no gap or guard could gain a bit unless another lost one" (seed: u64) {
  asked = generate.each_small_problem(seed)
  start = assignment.from_plain_search(asked) else return
  chosen = widen(start, () => false).best.values
  blanks = unheld_blanks(asked, chosen)
  values = blanks + chosen
  var reached = vary.away_from(asked, blanks, (_, _) => 1)
  for a, value in values {
    for b in 0..a { reached.separate(a, b, Gap(plain.flips(value, values[b]))) }
  }

  for (at, state) in guards_of(reached) {
    step = copy reached.guarded[at]
    bits = plain.clearance(values[state], values[step.from], values[step.to])
    for _ in step.bits[state]..bits { reached.widen_guard(at, state) }
  }

  for a in 0..values.size {
    for b in 0..a {
      var wider = copy reached
      wider.separate(a, b, reached.gap(a, b) + 1)
      expect not plain.can_also_meet(asked, wider)
    }
  }

  for (step, state) in guards_of(reached) {
    var wider = copy reached
    wider.widen_guard(step, state)
    expect not plain.can_also_meet(asked, wider)
  }
}

test "a small problem avoids both blank values, or else all zeros, or else all ones" (seed: u64) {
  asked = generate.each_small_problem(seed)
  start = assignment.from_plain_search(asked) else return
  values = widen(start, () => false).best.values
  both = plain.blanks(asked)
  choices: List<List<u64>> = [both, [both[0]], [both[1]], []]
  expect unheld_blanks(asked, values) == choices.first_where(
    avoided => plain.can_also_meet(asked, vary.away_from(asked, avoided, (_, _) => 1))
  )
}

// A chosen state aims to keep its margin from blank memory after it's corrected.
fn aim(asked: Problem, state: Int) -> Int {
  plain.margin(asked, state) + (asked.states[state].given_tolerance else 0)
}

// This is like `vary.away_from`, but the gaps are also required from blank values that shipped.
fn away_from_blanks(asked: Problem, unheld: [u64], gap: fn(u64, Int) -> Int) -> Problem {
  var made = vary.away_from(asked, unheld, gap)
  for holder, held in asked.states {
    value = held.shipped else continue
    if not plain.blanks(asked).has(value) { continue }
    for at, state in asked.states {
      if state.shipped is not none { continue }
      made.separate(unheld.size + at, unheld.size + holder, Gap(gap(value, at)))
    }
  }

  made
}

test "in a small problem, a state is only within its margin if it has to be" (seed: u64) {
  asked = generate.each_small_problem(seed)
  start = assignment.from_plain_search(asked) else return
  values = widen(start, () => false).best.values
  unheld = unheld_blanks(asked, values)
  shipped = plain.blanks(asked).filter(value => asked.states.any(state => state.shipped == value))
  for near, constant in values {
    for value in unheld + shipped {
      if asked.states[near].shipped is not none { continue }
      if plain.flips(constant, value) >= aim(asked, near) { continue }

      // It couldn't be a bit farther unless another state gave up some of its own margin.
      farther = away_from_blanks(asked, unheld, (from, state) => {
        kept = min(plain.flips(values[state], from), aim(asked, state))
        kept + Int(state == near and from == value)
      })

      expect not plain.can_also_meet(asked, farther)
    }
  }
}

test "states share the room that there is for their margins" {
  values = widest("width 32\nstate UNVERIFIED\nstate OK\napart * * 12\nclear UNVERIFIED -> OK")
  expect values.map(value => plain.flips(value, 0)) == [22, 10]
}

test "margins come before widening, and are then widened too" {
  // The 15 bits are shared by three gaps: from all ones to A, from A to B, and from B to all zeros.
  (gap, expected) = each((1, [10, 5]), (5, [10, 5]), (7, [11, 4]), (13, [14, 1]))
  values = widest("width 15\nstate A\nstate B\napart A B {gap}\nclear A -> B")
  expect values.map(value => plain.flips(value, 0)) == expected
}

// Returns the flips, up to its margin, from each blank value to being read as each chosen state.
// They're sorted, since an odd bit may go to either end of a chain.
fn margins_reached(asked: Problem) -> List<Int> {
  var reached = List<Int>()
  for at, value in widen(first_solution(asked), () => false).best.values {
    if asked.states[at].shipped is not none { continue }
    for from in plain.blanks(asked) {
      reached.push(
        min(plain.flips(value, from) - asked.given_tolerance(at), plain.margin(asked, at))
      )
    }
  }

  reached.sorted()
}

// The seeds are fixed, since a short search is allowed to give up.
test "a chain of states shares the same room for margins once blank states are named" {
  set_time_limit(120s)
  var rng = random.new(each(0..40))
  (width, size) = (rng.between(16, 40), rng.between(2, 3))
  gap = rng.between(2, (width - 10) / (size - 1))
  var chain = generate.uniform_problem(width, size, gap)
  for state in 1..size { chain.add_transition(state - 1, state) }
  chain = vary.with_tolerances(copy chain, _ => if rng.chance(0.3) { 1 } else { none })
  expected = margins_reached(chain)

  // A blank state's own tolerance is a requirement, so it's only as large as those values allow.
  held = plain.blanks(chain).filter(_ => rng.chance(0.7))
  room = min(expected[0] - 1, 7)
  named = vary.away_from(chain, held, (_, _) => 0)
  tolerant = vary.with_tolerances(named, state => if state < held.size {
    rng.between(0, room)
  } else {
    named.states[state].given_tolerance.map(bits => Int(bits))
  })

  expect margins_reached(tolerant) == expected
}

test "a code that's too tight to change is moved away from blank memory as a whole" {
  // No word is more than 6 bits from all 32 words of this code.
  asked = generate.uniform_problem(16, 32, 8)
  values = widen(first_solution(asked), () => false).best.values
  expect plain.is_met(
    vary.away_from(asked, plain.blanks(asked), (_, _) => 6),
    plain.blanks(asked) + values,
  )
}

test "a tight code is moved as far from a blank value that an unrelated state holds" {
  set_time_limit(120s)
  held: List<u64> = each([0], [0xffff], [0, 0xffff])
  var asked = vary.away_from(generate.uniform_problem(16, 32, 8), held, (_, _) => 0)

  // Any value can be cleared to all zeros, or written to erased flash.
  if each(false, true) {
    if held[0] == 0 { asked.add_transition(5, 0) } else { asked.add_transition(0, 5) }
  }

  values = widen(first_solution(asked), () => false).best.values
  expect values[held.size..].all(value => 6 <= plain.flips(value, 0) <= 10)
}

test "a tight code is moved as far from blank memory when firmware corrects it" {
  // It's the same code, since a bit of each gap goes to the tolerance.
  asked = vary.with_tolerances(generate.uniform_problem(16, 32, 7), _ => 1)
  values = widen(first_solution(asked), () => false).best.values
  expect values.all(value => 6 <= plain.flips(value, 0) <= 10)
}

// The seeds are fixed, since a short search is allowed to give up.
test "an everyday problem keeps its margins if shipping the blank values would have" {
  set_time_limit(120s)
  var compared = 0
  for seed in 0..100 {
    asked = generate.everyday_problem(seed)
    blanks = unheld_blanks(asked, asked.states.filter_map(state => state.shipped))
    wanted = vary.away_from(asked, blanks, (_, state) => plain.margin(asked, state))
    if blanks.is_empty() or solve.solve_within(wanted, slices: 10) is not :solved(_) { continue }
    values = widen(first_solution(asked), () => false).best.values
    expect (seed, plain.is_met(wanted, blanks + values)) == (seed, true)
    compared += 1
  }

  expect compared >= 15
}

test "wherever it's stopped, the requirements are still met" (seed: u64, stop_at: u8) {
  asked = generate.each_small_problem(seed)
  start = assignment.from_plain_search(asked) else return
  var calls = 0
  widened = widen(start, () => {
    calls += 1
    calls > stop_at % 8
  })

  expect plain.is_met(asked, widened.best.values)
  expect widened.was_stopped == (calls > stop_at % 8)
}

test "spare bits widen a guard" {
  values = widest("width 16\nstate A = 0xFFFF\nstate B = 0x00FF\nstate C\nclear A -> B\nguard C 1")
  expect plain.clearance(values[2], values[0], values[1]) >= 6
}

test "widening takes a state across the values that are too near to blank memory, and on to the middle" {
  asked = parse.problem_from("width 32\nstate A\nstate B\napart A B 8")
  start = solve.checked(vary.with_tolerances(asked, _ => 3), [each(u64(0), 0x7f), 0xffff_0000])
  expect widen(start, () => false).best.values.map(value => plain.flips(value, 0)) == [16, 16]
}

test "a state that can't keep its margin once it's corrected gets as far as it can" {
  // B has at most 7 ones, and would need 8 to keep its margin of 6 once it's corrected.
  asked = parse.problem_from("width 32\nstate A = 0x7FFF\nstate B\napart A B 6\nclear A -> B")
  found = first_solution(vary.with_tolerances(asked, state => 2 * state))
  expect widen(found, () => false).best.values[1].count_ones() == 7
}

test "widening never undoes the room for a tolerance, in a word of any width" (seed: u64) {
  set_time_limit(120s)
  asked = generate.planted_problem(seed, 5, has_guards: true, has_tolerances: true)
  :solved(found) = solve.solve_within(asked, slices: 10) else return
  var calls = 0
  widened = widen(found, () => {
    calls += 1
    calls > 100
  })

  expect plain.is_met(asked, widened.best.values)
}
