// Which states can be reached from which, by following transitions.
import graph
import ./problem { Problem, Transition }

// Every state leads to itself, by a path of no steps.
pub spec fn leads_to(steps: [Transition], from: Int, to: Int) -> Bool {
  any most: Int { has_path(steps, from, to, most) }
}

// There's a path of at most this many steps.
spec fn has_path(steps: [Transition], from: Int, to: Int, most: Int) -> Bool {
  if from == to { return true }
  if most <= 0 { return false }
  any last in steps { last.to == to and has_path(steps, from, last.from, most - 1) }
}

pub spec fn is_table_for(asked: Problem, rows: [List<Bool>]) -> Bool {
  rows.size == asked.size() and every from, row in rows { is_row_for(asked, from, row) }
}

spec fn is_row_for(asked: Problem, from: Int, row: [Bool]) -> Bool {
  row.size == asked.size()
    and every to, is_reached in row { is_reached == leads_to(asked.transitions, from, to) }
}

// Returns a row for each state, which says what it leads to.
pub fn table_for(asked: Problem) -> List<List<Bool>> {
  claim is_table_for(asked, result)

  next = successors(asked)
  var rows = List<List<Bool>>()
  for from in 0..asked.size() { rows.push(row_for(asked, next, from)) }
  rows
}

spec fn are_successors(asked: Problem, next: [List<Int>]) -> Bool {
  next.size == asked.size()
    and (every step in asked.transitions { next[step.from].has(step.to) })
    and every from, row in next {
      every to in row {
        any step in asked.transitions { step.from == from and step.to == to }
      }
    }
}

fn successors(asked: Problem) -> List<List<Int>> {
  claim are_successors(asked, result)

  var next = List.filled(asked.size(), List<Int>())
  for step in asked.transitions { next[step.from].push(step.to) }
  next
}

fn row_for(asked: Problem, next: [List<Int>], from: Int) -> List<Bool> {
  proved require are_successors(asked, next), 0 <= from < asked.size()
  claim is_row_for(asked, from, result)

  reached = graph.reachable([from], state => next[state])
  spec found = reached.keys()
  prove every at, state in found {
    state == from or any earlier in 0..at {
      0 <= found[earlier] < next.size and next[found[earlier]].has(state)
    }
  }

  proof found_states_have_paths(asked, next, from, found, found.size)
  prove every to in 0..asked.size() {
    every most: Int {
      if has_path(asked.transitions, from, to, most) { reached.has(to) }
    }
  } by {
    paths_stay_inside(asked.transitions, from, reached, most)
  }

  List.filled_by(asked.size(), to => reached.has(to))
}

// Each state was found from an earlier one, so it has a path that's no longer than its position.
proof fn found_states_have_paths(
  asked: Problem,
  next: [List<Int>],
  from: Int,
  found: [Int],
  most: Int,
) {
  require are_successors(asked, next)
  require every at, state in found {
    state == from or any earlier in 0..at {
      0 <= found[earlier] < next.size and next[found[earlier]].has(state)
    }
  }

  claim every at, state in found { at > most or has_path(asked.transitions, from, state, most) }

  if most > 0 { found_states_have_paths(asked, next, from, found, most - 1) }
}

proof fn paths_stay_inside(steps: [Transition], from: Int, inside: Set<Int>, most: Int) {
  require inside.has(from), every step in steps { not inside.has(step.from) or inside.has(step.to) }
  claim every to: Int { not has_path(steps, from, to, most) or inside.has(to) }

  if most > 0 { paths_stay_inside(steps, from, inside, most - 1) }
}
