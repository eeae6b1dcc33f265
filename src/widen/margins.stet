// How far the chosen states aim to be from blank memory.
import /src/blank
import /src/problem { Gap, Problem }

pub data Margin { state: Int, bits: Gap }

// Call this before widening, since wider gaps would give other margins.
pub fn of_chosen_states(asked: Problem) -> List<Margin> {
  var margins = List<Margin>()
  for at, state in asked.states {
    if state.shipped is none {
      margins.push(Margin { state: at, bits: blank.margin(asked, at) })
    }
  }

  margins
}

// Returns the margins that widening has to look after, for one blank value. If a state has shipped
// with that value, its pairs are widened anyway, so a margin only counts if it asks for more.
pub fn needed_from(value: u64, asked: Problem, margins: [Margin]) -> List<Margin> {
  holder = asked.state_shipped_as(value) else return copy margins
  margins.filter(margin => margin.bits > asked.gap(margin.state, holder))
}
