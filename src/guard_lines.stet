// Reads the `guard` lines, and works out which states each transition is guarded against.
part of parse

// A state of none is `*`, and a step of none is every transition.
data GuardLine { number: Int, state: Size?, bits: Bits, step: Transition? }

// Each transition that has any guard, in the order that they were first listed, and a hazard for
// each line that covers nothing.
data Guards { guarded: List<GuardedStep> = [], idle: List<Hazard> = [] }

fn read_guards(lines: [Line], positions: Map<Text, Size>, asked: Problem) -> Guards {
  proved require is_index(positions, asked.states)
  claim if succeeds {
    gives_guards(lines, asked.states, asked.transitions, result.guarded)
  }

  claim if succeeds {
    lists_idle_guards(lines, asked.states, asked.transitions, result.idle)
  }

  claim if succeeds {
    every row in result.guarded { row.is_for(asked.size()) }
  }

  if not lines.any(line => line.keyword == "guard") { return Guards {} }
  var guards = List<GuardLine>()
  for at, line in lines {
    invariant are_read(guards, lines[..at], asked)

    if line.keyword == "guard" { guards.push(read_guard(line, positions, asked)) }
  }

  leads_to = paths.table_for(asked)
  steps = asked.distinct_transitions()
  var guarded = List<GuardedStep>(), is_used = List.filled(guards.size, false)
  for at, step in steps {
    // A guard is marked just if it covers a state during one of the steps so far.
    invariant are_marked(guards, asked, steps[..at], is_used)
    invariant every done in steps[..at] { is_settled(guards, asked, done, guarded) }
    invariant every row in guarded { is_guard_row(lines, asked, row) }

    bits = bits_during(asked, step, guards, leads_to, edit is_used)
    proof largest_of_lines(guards, lines, asked, step, bits)
    if bits.any(count => count > 0) {
      guarded.push(GuardedStep { from: step.from, to: step.to, bits })
    }
  }

  proof unused_guards_are_idle(guards, lines, asked, steps, is_used)
  Guards { guarded, idle: idle_guards(guards, is_used) }
}

fn idle_guards(guards: [GuardLine], is_used: [Bool]) -> List<Hazard> {
  proved require is_used.size == guards.size
  claim every at, guard in guards { is_used[at] or result.has(:idle_guard(guard.number)) }
  claim every hazard in result {
    any at, guard in guards { not is_used[at] and hazard == :idle_guard(guard.number) }
  }

  var hazards = List<Hazard>()
  for at, guard in guards {
    if not is_used[at] { hazards.push(:idle_guard(guard.number)) }
  }

  hazards
}

fn read_guard(line: Line, positions: Map<Text, Size>, asked: Problem) -> GuardLine {
  proved require line.keyword == "guard", is_index(positions, asked.states)
  claim if succeeds {
    line.is_guard(asked.states, asked.transitions) and result.says(line, asked)
  }

  usage = "expected `guard NAME BITS`, which may go on with `during NAME -> NAME`"
  [name, count, ..] = line.operands else fail line.mistake(usage)
  state: Size? = if name == "*" { none } else { position_of(line, name, positions) }
  bits = Bits(read_bit_count(line, count, asked.width))
  if line.operands.size == 2 {
    return GuardLine { number: line.number, state, bits, step: none }
  }

  [_, _, "during", from, "->", to] = line.operands else fail line.mistake(usage)
  step = Transition {
    from: position_of(line, from, positions),
    to: position_of(line, to, positions),
  }

  if not asked.transitions.has(step) {
    fail line.mistake("{from} -> {to} isn't a step of any `clear` line")
  }

  if state == step.from or state == step.to {
    fail line.mistake("{name} can't be guarded during {from} -> {to}, which it's an end of")
  }

  GuardLine { number: line.number, state, bits, step }
}

// Returns each state's largest guard during a transition. A guard that covers any state is marked
// as used, even if a larger one outranks it.
fn bits_during(
  asked: Problem,
  step: Transition,
  guards: [GuardLine],
  leads_to: [List<Bool>],
  edit is_used: [Bool],
) -> List<Bits> {
  proved require paths.is_table_for(asked, leads_to), asked.transitions.has(step)
  proved require is_used.size == guards.size, every guard in guards { guard.is_for(asked) }
  claim every at, guard in guards {
    is_used[at] == ((old is_used)[at] or guard.covers_any(asked, step))
  }

  claim result.size == asked.size()
    and every state, bits in result { bits == largest_of(guards, asked.transitions, step, state) }

  var bits = List.filled(leads_to.size, Bits(0))
  for at, guard in guards {
    // Each state has the largest of the guards so far.
    invariant bits.size == asked.size() and every state, count in bits {
      count == largest_of(guards[..at], asked.transitions, step, state)
    }

    invariant every other, one in guards {
      is_used[other] == ((old is_used)[other] or (other < at and one.covers_any(asked, step)))
    }

    if guard.step is some(only) and only != step { continue }
    if guard.state is some(state) {
      if state == step.from or state == step.to { continue }
      bits[state] = max(bits[state], guard.bits)
      prove guard.asks(asked.transitions, step, state) != 0
      is_used[at] = true
      continue
    }

    for state in 0..leads_to.size {
      if not star_covers(step, state, leads_to) { continue }
      bits[state] = max(bits[state], guard.bits)
      prove guard.asks(asked.transitions, step, state) != 0
      is_used[at] = true
    }
  }

  bits
}

// `*` skips a state on the way, since the transition can always leave its exact value.
inline fn star_covers(step: Transition, state: Int, leads_to: [List<Bool>]) -> Bool {
  state != step.from
    and state != step.to
    and not (leads_to[step.from][state] and leads_to[state][step.to])
}
