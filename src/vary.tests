// Copies of a problem, each with one thing changed.
import ./problem { Bits, Flips, Gap, GuardedStep, Problem, State }

// Returns the problem's requirements for these states, which end with its own. A pair that no
// `apart` line covers stays that way, and `keeps_gap` is asked about each of the others.
fn rebuilt(
  asked: Problem,
  states: [State],
  keeps_gap: fn() -> Bool,
  keeps_guards: Bool = true,
) -> Problem {
  added = states.size - asked.size()
  var made = Problem(asked.width, copy states)
  for a in 0..asked.size() {
    for b in 0..a {
      if asked.listed_gap(a, b) > 0 and keeps_gap() {
        made.separate(added + a, added + b, asked.gap(a, b))
      }
    }
  }

  for step in asked.transitions { made.add_transition(added + step.from, added + step.to) }
  if not keeps_guards { return made }
  for step in asked.guarded {
    bits = List.filled(added, Bits(0)) + step.bits
    made.add_guards(GuardedStep { from: added + step.from, to: added + step.to, bits })
  }

  made
}

// `keeps_gap` is asked about each pair that has a listed gap.
pub fn with_some_gaps(asked: Problem, keeps_gap: fn() -> Bool) -> Problem {
  rebuilt(asked, asked.states, keeps_gap)
}

pub fn without_guards(asked: Problem) -> Problem {
  rebuilt(asked, asked.states, () => true, keeps_guards: false)
}

// Returns the problem with guards on its transitions. `bits` is given a transition's ends and
// another state, and returns 0 to leave that one unguarded.
pub fn with_guards(asked: Problem, bits: fn(Int, Int, Int) -> Int) -> Problem {
  var made = copy asked
  for step in asked.distinct_transitions() {
    (from, to) = (step.from, step.to)
    row = List.filled_by(
      asked.size(),
      state => Bits(if state == from or state == to { 0 } else { bits(from, to, state) }),
    )
    made.add_guards(GuardedStep { from, to, bits: row })
  }

  made
}

// Returns the problem with the tolerance that `given` has for each state.
pub fn with_tolerances(asked: Problem, given: fn(Int) -> Int?) -> Problem {
  states = List.filled_by(asked.size(), state => State {
    ..asked.states[state],
    given_tolerance: given(state).map(bits => Flips(bits)),
  })

  rebuilt(asked, states, () => true)
}

// Returns the problem with these values shipped as more states, which come first. `gap` is given
// one of the values and a chosen state, and says how far apart they have to be, or 0 for no line.
pub fn away_from(asked: Problem, avoided: [u64], gap: fn(u64, Int) -> Int) -> Problem {
  holders = avoided.map(value => State { name: "BLANK{value}", shipped: value })
  var made = rebuilt(asked, holders + asked.states, () => true)
  for at, state in asked.states {
    if state.shipped is not none { continue }
    for holder, value in avoided {
      bits = gap(value, at)
      if bits > 0 { made.separate(holders.size + at, holder, Gap(bits)) }
    }
  }

  made
}
