import ./parse
import ./plain

fn first_solution(asked: Problem) -> Assignment {
  :solved(found) = solve.solve(asked, () => false) else panic("it should be solvable")
  found
}

fn widest(text: Str) -> List<u64> {
  widen(first_solution(parse.problem_from(text)), () => false).best.values
}

test "two states end up as far apart as the word allows" {
  width = each(1, 8, 64)
  values = widest("width {width}\nstate A\nstate B")
  expect plain.flips(values[0], values[1]) == width
}

test "six states in 32 bits reach the best possible distance" {
  asked = plain.uniform_problem(32, 6, 2)
  values = widen(first_solution(asked), () => false).best.values
  expect plain.is_met(plain.uniform_problem(32, 6, 18), values)
}

test "the last spare bit goes to the most dangerous pairs" {
  // Three distances in 8 bits add up to at most 16. The gaps ask for 11, and one round makes it 14.
  values = widest("width 8\nstate A\nstate B\nstate OK\napart OK * 5")
  expect (plain.flips(values[2], values[0]), plain.flips(values[2], values[1])) == (7, 7)
}

test "two shipped values that are close don't hold the others back" {
  values = widest("width 16\nstate A = 0\nstate B = 1\nstate C")
  expect min(plain.flips(values[2], 0), plain.flips(values[2], 1)) == 15
}

// CLOSING has to be exactly halfway between two shipped values.
const squeezed = """
  width 32
  state ERASED = 0xFFFFFFFF
  state OPEN = 0xA5A5A5FF
  state CLOSED = 0xA5A5A500
  state CLOSING
  state UNVERIFIED
  state APPROVED
  apart * * 4
  clear OPEN -> CLOSING -> CLOSED
  clear UNVERIFIED -> APPROVED
  """

test "a state that has no room doesn't hold the others back" {
  set_time_limit(120s)
  more_states = List.filled_by(each(0, 6, 100), state => "\nstate S{state}").join("")
  values = widest(squeezed + more_states)
  for state in 4..values.size {
    for other in 0..state { expect plain.flips(values[state], values[other]) >= 10 }
  }
}

test "in a small problem, no pair could gain a bit unless another lost one" (seed: u64) {
  asked = plain.small_problem(seed)
  start = plain.solve(asked) else return
  values = widen(solve.checked(asked, start), () => false).best.values
  var reached = copy asked
  for a, value in values {
    for b in 0..a { reached.separate(a, b, Gap(plain.flips(value, values[b]))) }
  }

  for a in 0..values.size {
    for b in 0..a {
      var wider = copy reached
      wider.separate(a, b, reached.gap(a, b) + 1)
      expect plain.solve(wider) is none
    }
  }
}

test "wherever it's stopped, the requirements are still met" (seed: u64, stop_at: u8) {
  asked = plain.small_problem(seed)
  values = plain.solve(asked) else return
  var calls = 0
  widened = widen(solve.checked(asked, values), () => {
    calls += 1
    calls > stop_at % 8
  })

  expect plain.is_met(asked, widened.best.values)
  expect widened.was_stopped == (calls > stop_at % 8)
}
