// Moves a whole code away from blank memory, by inverting the same bits of every chosen state. That
// keeps their distances, even in a code that's too tight for any one of them to move.
import /src/blank
import /src/candidates { Candidates, Limit }
import /src/problem { Problem }
import /src/solve
import /src/word
import ./margins { Margin, needed_from }

// Inverting is for reaching margins, so all that has shipped has to be blank values that need them.
// It would upset a guard, or any transition but one from all ones or to all zeros.
pub fn is_worthwhile(asked: Problem, margins: [Margin]) -> Bool {
  [zeros, ones] = blank.values(asked.width)
  for state in asked.states {
    value = state.shipped else continue
    if value != zeros and value != ones { return false }
    if needed_from(value, asked, margins).is_empty() { return false }
  }

  asked.guarded.is_empty()
    and asked.transitions.all(
      step => asked.states[step.from].shipped == ones or asked.states[step.to].shipped == zeros
    )
}

// Returns the values, inverted so that the chosen ones are as far from the shipped ones as the goal
// asks. Returns none if a short search finds no such bits to invert.
pub fn away_from_shipped(goal: Problem, values: [u64]) -> List<u64>? {
  var masks = Candidates { width: goal.width }, fuel = solve.slice
  for at, holder in goal.states {
    if holder.shipped is none { continue }
    for state, other in goal.states {
      if other.shipped is not none { continue }
      bits = goal.gap_with_tolerances(state, at)
      if bits > goal.width { return none }
      masks.limits.push(Limit { word: values[state] ^ values[at], bits })
    }
  }

  var start: u64 = 0
  while masks.scan(start, edit fuel) is :found(mask) {
    moved =
      List.filled_by(values.size, state => goal.states[state].shipped else (values[state] ^ mask))
    if are_safe_from_blank(goal, moved) { return moved }
    if fuel <= 0 or mask == word.low_bits(goal.width) { break }
    start = mask + 1
  }

  none
}

fn are_safe_from_blank(goal: Problem, values: [u64]) -> Bool {
  for state, value in values {
    if not blank.is_safe(value, goal.given_tolerance(state), goal.width) { return false }
  }

  true
}
