// The pairs of states, and the guards, that come closest to breaking their requirement.
import ./assignment { Assignment }
import ./word

pub data Pair { first: Int, second: Int, bits: Int, required: Int }
pub data Guard { from: Int, to: Int, state: Int, bits: Int, required: Int }

// The one with the fewest bits to spare is the weakest. A tie goes to the more dangerous one.
trait Ranked { strength(self) -> (Int, Int) }

Pair is Ranked {
  fn strength(self) -> (Int, Int) { (@bits - @required, -@required) }
}

Guard is Ranked {
  fn strength(self) -> (Int, Int) { (@bits - @required, -@required) }
}

// Returns at most `count` pairs, weakest first, without holding all of them at once.
pub fn pairs(found: Assignment, count: Size) -> List<Pair> {
  var kept = List<Pair>()
  for first, value in found.values {
    for second in first + 1..found.values.size {
      bits = word.distance(value, found.values[second])
      kept.push(Pair { first, second, bits, required: found.problem.gap(first, second) })
    }

    if kept.size / 2 > count { keep_weakest(edit kept, count) }
  }

  keep_weakest(edit kept, count)
  kept
}

// The same for guards. Ties are in the order of the transitions, and then of the states.
pub fn guards(found: Assignment, count: Size) -> List<Guard> {
  var kept = List<Guard>()
  for step in found.problem.guarded {
    for state, required in step.bits {
      if required == 0 { continue }
      bits = found.clearance(step, state)
      kept.push(Guard { from: step.from, to: step.to, state, bits, required })
    }

    if kept.size / 2 > count { keep_weakest(edit kept, count) }
  }

  keep_weakest(edit kept, count)
  kept
}

fn keep_weakest<T: Ranked>(edit kept: List<T>, count: Size) {
  kept.sort_by(one => one.strength())
  kept.truncate(count)
}
