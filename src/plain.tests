// The plain model that the real code is compared with. It's written from the spec, and its search
// tries every value for every state.
import ./problem { Problem }

pub fn flips(a: u64, b: u64) -> Int {
  var count = 0, rest = a ^ b
  while rest != 0 {
    count += Int(rest % 2)
    rest /= 2
  }

  count
}

// Lists what an interrupted transition can leave, by clearing each subset of its bits.
pub fn leftovers(from: u64, to: u64) -> List<u64> {
  var values: List<u64> = [from]
  for bit in 0..64 {
    mask = u64(1) << bit
    if from & ~to & mask != 0 { values.append(values.map(value => value & ~mask)) }
  }

  values
}

// Counts the bits that are wrong wherever the transition is cut. Listing what it can leave would
// take too long in a wide word.
pub fn clearance(value: u64, from: u64, to: u64) -> Int {
  never_set = value & ~from
  never_cleared = to & ~value
  flips(0, never_set | never_cleared)
}

test "the clearance is the distance to the nearest leftover" (value: u8, from: u8, kept: u8) {
  expect clearance(value, from, from & kept)
    == leftovers(from, from & kept).map(left => flips(left, value)).min()
}

pub fn blanks(asked: Problem) -> List<u64> { [0, u64.max_value() >> (64 - asked.width)] }

pub fn margin(asked: Problem, state: Int) -> Int {
  others = List.filled_by(asked.size(), other => other).filter(other => other != state)
  others.map(other => Int(asked.listed_gap(state, other))).filter(gap => gap > 0).min() else 1
}

// Says whether the last of the values suits its own state and those before it.
fn last_value_suits(asked: Problem, values: [u64]) -> Bool {
  state = values.size - 1
  if asked.states[state].shipped is some(shipped) and values[state] != shipped { return false }
  for other in 0..state {
    if flips(values[state], values[other]) < asked.gap(state, other) { return false }
  }

  for step in asked.guarded {
    for guarded in 0..=state {
      if max(guarded, max(step.from, step.to)) != state { continue }
      if clearance(values[guarded], values[step.from], values[step.to]) < step.bits[guarded] {
        return false
      }
    }
  }

  asked.transitions.all(
    step => max(step.from, step.to) != state
      or values[step.from] | values[step.to] == values[step.from]
  )
}

// Tries every word that the firmware corrects to a state. None may be corrected to another state
// too, be blank memory, or be nearer than a gap or a guard allows.
pub fn is_every_word_safe(asked: Problem, values: [u64]) -> Bool {
  for seen, constant in values {
    most = asked.states[seen].given_tolerance else continue
    for value in List.filled_by(1 << asked.width, value => u64(value)) {
      if flips(value, constant) > most { continue }
      for stored, other in values {
        if stored == seen { continue }
        if flips(value, other) <= (asked.states[stored].given_tolerance else 0) { return false }
        if flips(value, other) < asked.gap(stored, seen) { return false }
      }

      if blanks(asked).has(value) and value != constant { return false }
      for step in asked.guarded {
        if clearance(value, values[step.from], values[step.to]) < step.bits[seen] { return false }
      }
    }
  }

  true
}

// The same for a word that's too wide for that. The nearest word that's corrected to a state is its
// tolerance closer than the constant is.
fn are_tolerances_safe(asked: Problem, values: [u64]) -> Bool {
  for seen, constant in values {
    most = Int(asked.states[seen].given_tolerance else continue)
    for stored, other in values {
      if stored == seen { continue }
      nearest = flips(constant, other) - most
      if nearest <= (asked.states[stored].given_tolerance else 0) { return false }
      if nearest < asked.gap(stored, seen) { return false }
    }

    for blank in blanks(asked).filter(value => not values.has(value)) {
      if flips(constant, blank) <= most { return false }
    }

    for step in asked.guarded {
      nearest = max(clearance(constant, values[step.from], values[step.to]) - most, 0)
      if nearest < step.bits[seen] { return false }
    }
  }

  true
}

pub fn is_met(asked: Problem, values: [u64]) -> Bool {
  for state, value in values {
    if asked.width < 64 and value >> asked.width != 0 { return false }
    if not last_value_suits(asked, values[..state + 1]) { return false }
  }

  values.size == asked.size() and are_tolerances_safe(asked, values)
}

fn complete(asked: Problem, edit values: List<u64>, accepts: fn([u64]) -> Bool) -> Bool {
  if values.size == asked.size() { return accepts(values) }
  for value in 0..1 << asked.width {
    values.push(u64(value))
    if last_value_suits(asked, values) and complete(asked, edit values, accepts) { return true }
    _ = values.pop()
  }

  false
}

pub fn solve(asked: Problem) -> List<u64>? {
  var values = List<u64>()
  if complete(asked, edit values, all => are_tolerances_safe(asked, all)) { values } else { none }
}

// Says whether a solution to what was asked can also meet the gaps and guards of `harder`, whose
// last states are the same. The tolerances only have to be safe for what was asked.
pub fn can_also_meet(asked: Problem, harder: Problem) -> Bool {
  var values = List<u64>()
  complete(harder, edit values, all => are_tolerances_safe(asked, all.last_items(asked.size())))
}
