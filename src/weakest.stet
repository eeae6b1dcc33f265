// The pairs of states that come closest to breaking their requirement.
import ./assignment { Assignment }
import ./word

pub data Pair { first: Int, second: Int, bits: Int, required: Int }

// The pair with the fewest bits to spare is the weakest. A tie goes to the more dangerous one.
fn Pair.strength(self) -> (Int, Int) { (@bits - @required, -@required) }

// Returns at most `count` pairs, weakest first, without holding all of them at once.
pub fn pairs(found: Assignment, count: Size) -> List<Pair> {
  var kept = List<Pair>()
  for first, value in found.values {
    for second in first + 1..found.values.size {
      bits = word.distance(value, found.values[second])
      kept.push(Pair { first, second, bits, required: found.problem.gap(first, second) })
    }

    if kept.size / 2 > count { keep_weakest(edit kept, count) }
  }

  keep_weakest(edit kept, count)
  kept
}

fn keep_weakest(edit kept: List<Pair>, count: Size) {
  kept.sort_by(pair => pair.strength())
  kept.truncate(count)
}
