// All of the pairs, margins and guards that widening can gain bits for. There may be millions of
// them, so they're visited and never listed.
import /src/blank
import /src/problem { Problem }
import ./goal { Goal, Separation }
import ./margins { Margin, needed_from }

pub type Separations { asked: read Problem, blanks: List<HeldBlank> }

// A blank value that the chosen states are kept off, and the margins that they need from it.
data HeldBlank { holder: Int, margins: List<Margin> }

// Call this once the goal avoids what it can. No margin is aimed for from a blank value that had to
// be chosen.
pub fn Separations.new(asked: Problem, margins: [Margin], goal: Goal) -> Separations {
  from asked

  var blanks = List<HeldBlank>()
  for value in blank.values(asked.width) {
    holder = goal.holder_of(value) else continue
    blanks.push(HeldBlank { holder, margins: needed_from(value, asked, margins) })
  }

  Separations { asked, blanks }
}

// Visits each with the bits that it requires, which for a margin are the bits that it aims for. One
// whose states have all shipped is left out.
pub inline fn Separations.for_each(self, visit: fn(Separation, Int)) {
  states = @asked.states
  for a, first in states {
    for b, second in states[..a] {
      if first.shipped is none or second.shipped is none { visit(:pair(a, b), @asked.gap(a, b)) }
    }
  }

  for held in @blanks {
    for margin in held.margins { visit(:margin(margin.state, held.holder), margin.bits) }
  }

  for at, step in @asked.guarded {
    for state, bits in step.bits {
      if bits > 0 and [state, step.from, step.to].any(one => states[one].shipped is none) {
        visit(:guard(at, state), bits)
      }
    }
  }
}
