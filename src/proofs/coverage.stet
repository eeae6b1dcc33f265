// Why the guards that are read cover just what their lines do.
part of parse

// The bits that it asks for between a state and a transition, which is 0 if it doesn't cover them.
spec fn GuardLine.asks(self, steps: [Transition], step: Transition, state: Int) -> Int {
  if state == step.from or state == step.to { return 0 }
  if @step is some(only) and only != step { return 0 }
  is_covered = if @state is some(named) {
    state == named
  } else {
    not (paths.leads_to(steps, step.from, state) and paths.leads_to(steps, state, step.to))
  }

  if is_covered { @bits } else { 0 }
}

spec fn GuardLine.is_for(self, asked: Problem) -> Bool {
  @bits > 0 and if @state is some(state) { state < asked.size() }
}

spec fn GuardLine.covers_any(self, asked: Problem, step: Transition) -> Bool {
  any state in 0..asked.size() { @asks(asked.transitions, step, state) != 0 }
}

// Just the guards that cover a state during one of these steps are marked as used.
spec fn are_marked(
  guards: [GuardLine],
  asked: Problem,
  steps: [Transition],
  is_used: [Bool],
) -> Bool {
  is_used.size == guards.size and every at, guard in guards {
    is_used[at] == any step in steps { guard.covers_any(asked, step) }
  }
}

spec fn largest_of(guards: [GuardLine], steps: [Transition], step: Transition, state: Int) -> Int {
  claim every guard in guards { guard.asks(steps, step, state) <= result }
  claim result == 0 or any guard in guards { guard.asks(steps, step, state) == result }

  last = guards.last() else return 0
  max(largest_of(guards[..guards.size - 1], steps, step, state), last.asks(steps, step, state))
}

spec fn GuardLine.says(self, line: Line, asked: Problem) -> Bool {
  line.keyword == "guard"
    and @number == line.number
    and @is_for(asked)
    and every step in asked.transitions {
      every state in 0..asked.size() {
        @asks(asked.transitions, step, state)
          == line.guard_on(asked.states, asked.transitions, step, state)
      }
    }
}

spec fn are_read(guards: [GuardLine], lines: [Line], asked: Problem) -> Bool {
  (every guard in guards {
    any line in lines { guard.says(line, asked) }
  })
    and every line in lines {
      line.keyword != "guard"
        or (line.is_guard(asked.states, asked.transitions)
          and any guard in guards { guard.says(line, asked) })
    }
}

// The step has its row among these, unless nothing guards it.
spec fn is_settled(
  guards: [GuardLine],
  asked: Problem,
  step: Transition,
  guarded: [GuardedStep],
) -> Bool {
  (any row in guarded { row.from == step.from and row.to == step.to })
    or every state in 0..asked.size() { largest_of(guards, asked.transitions, step, state) == 0 }
}

spec fn is_guard_row(lines: [Line], asked: Problem, row: GuardedStep) -> Bool {
  step = Transition { from: row.from, to: row.to }
  asked.transitions.has(step)
    and are_largest_guards(lines, asked.states, asked.transitions, step, row.bits)
}

// The largest of the guards that were read is the largest of their lines.
proof fn largest_of_lines(
  guards: [GuardLine],
  lines: [Line],
  asked: Problem,
  step: Transition,
  row: [Bits],
) {
  require are_read(guards, lines, asked), asked.transitions.has(step), row.size == asked.size()
  require every state, bits in row { bits == largest_of(guards, asked.transitions, step, state) }
  claim are_largest_guards(lines, asked.states, asked.transitions, step, row)
}

// A guard is left unmarked just if its line covers nothing.
proof fn unused_guards_are_idle(
  guards: [GuardLine],
  lines: [Line],
  asked: Problem,
  steps: [Transition],
  is_used: [Bool],
) {
  require are_marked(guards, asked, steps, is_used)
  require every step in steps { asked.transitions.has(step) }
  require every step in asked.transitions { steps.has(step) }
  claim every at, guard in guards {
    every line in lines {
      if guard.says(line, asked) {
        is_used[at] != line.is_idle_guard(asked.states, asked.transitions)
      }
    }
  }
}
