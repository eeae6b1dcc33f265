// Which states can be reached from which, by following transitions.
import graph { Graph }
import ./problem { Problem }

// Returns a row for each state, which says what it leads to. Every state leads to itself.
pub fn table_for(asked: Problem) -> List<List<Bool>> {
  edges = asked.transitions.map(step => (Int(step.from), Int(step.to)))
  steps = Graph.from_edges(asked.size(), edges) else panic("a transition's ends are states")
  List.filled_by(asked.size(), state => steps.reached([state]))
}
