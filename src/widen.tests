import ./parse
import ./plain

fn first_solution(asked: Problem) -> Assignment {
  :solved(found) = solve.solve(asked, () => false) else panic("it should be solvable")
  found
}

fn widest(text: Str) -> List<u64> {
  widen(first_solution(parse.problem_from(text)), () => false).best.values
}

test "two states end up as far apart as the word allows" {
  width = each(1, 8, 64)
  values = widest("width {width}\nstate A\nstate B")
  expect plain.flips(values[0], values[1]) == width
}

test "six states in 32 bits reach the best possible distance" {
  asked = plain.uniform_problem(32, 6, 2)
  values = widen(first_solution(asked), () => false).best.values
  expect plain.is_met(plain.uniform_problem(32, 6, 18), values)
}

test "the last spare bit goes to the most dangerous pairs" {
  // Three distances in 8 bits add up to at most 16. The gaps ask for 11, and one round makes it 14.
  values = widest("width 8\nstate A\nstate B\nstate OK\napart OK * 5")
  expect (plain.flips(values[2], values[0]), plain.flips(values[2], values[1])) == (7, 7)
}

test "two shipped values that are close don't hold the others back" {
  values = widest("width 16\nstate A = 0\nstate B = 1\nstate C")
  expect min(plain.flips(values[2], 0), plain.flips(values[2], 1)) == 15
}

test "wherever it's stopped, the requirements are still met" (seed: u64, stop_at: u8) {
  asked = plain.small_problem(seed)
  values = plain.solve(asked) else return
  var calls = 0
  widened = widen(solve.checked(asked, values), () => {
    calls += 1
    calls > stop_at % 8
  })

  expect plain.is_met(asked, widened.best.values)
  expect widened.was_stopped == (calls > stop_at % 8)
}
