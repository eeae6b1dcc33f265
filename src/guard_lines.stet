// Reads the `guard` lines, and works out which states each transition is guarded against.
part of parse

// A state of none is `*`, and a step of none is every transition.
data GuardLine { state: Size?, bits: Bits, step: Transition? }

// Each transition that has any guard, in the order that they were first listed, and a hazard for
// each line that covers nothing.
data Guards { guarded: List<GuardedStep> = [], idle: List<Hazard> = [] }

fn read_guards(lines: [Line], positions: Map<Text, Size>, asked: Problem) -> Guards {
  proved require is_index(positions, asked.states)
  claim if succeeds {
    gives_guards(lines, asked.states, asked.transitions, result.guarded)
  }

  claim if succeeds {
    lists_idle_guards(lines, asked.states, asked.transitions, result.idle)
  }

  claim if succeeds {
    every row in result.guarded { row.is_for(asked.size()) }
  }

  if not lines.any(line => line.keyword == "guard") { return Guards {} }
  leads_to = paths.table_for(asked)
  steps = asked.distinct_transitions()
  var guards = List<GuardLine>(), idle = List<Hazard>()
  for at, line in lines {
    invariant are_read(guards, lines[..at], asked)
    invariant lists_idle_guards(lines[..at], asked.states, asked.transitions, idle)

    if line.keyword != "guard" { continue }
    guard = read_guard(line, positions, asked)
    if guard.is_idle(asked, steps, leads_to) { idle.push(:idle_guard(line.number)) }
    guards.push(guard)
  }

  var guarded = List<GuardedStep>()
  for at, step in steps {
    invariant every done in steps[..at] { is_settled(guards, asked, done, guarded) }
    invariant every row in guarded { is_guard_row(lines, asked, row) }

    bits = bits_during(asked, step, guards, leads_to)
    proof largest_of_lines(guards, lines, asked, step, bits)
    if bits.any(count => count > 0) {
      guarded.push(GuardedStep { from: step.from, to: step.to, bits })
    }
  }

  Guards { guarded, idle }
}

fn read_guard(line: Line, positions: Map<Text, Size>, asked: Problem) -> GuardLine {
  proved require line.keyword == "guard", is_index(positions, asked.states)
  claim if succeeds {
    line.is_guard(asked.states, asked.transitions) and result.says(line, asked)
  }

  usage = "expected `guard NAME BITS`, which may go on with `during NAME -> NAME`"
  [name, count, ..] = line.operands else fail line.mistake(usage)
  state: Size? = if name == "*" { none } else { position_of(line, name, positions) }
  bits = Bits(read_bit_count(line, count, asked.width))
  if line.operands.size == 2 { return GuardLine { state, bits, step: none } }

  [_, _, "during", from, "->", to] = line.operands else fail line.mistake(usage)
  step = Transition {
    from: position_of(line, from, positions),
    to: position_of(line, to, positions),
  }

  if not asked.transitions.has(step) {
    fail line.mistake("{from} -> {to} isn't a step of any `clear` line")
  }

  if state == step.from or state == step.to {
    fail line.mistake("{name} can't be guarded during {from} -> {to}, which it's an end of")
  }

  GuardLine { state, bits, step }
}

// Returns each state's largest guard during a transition.
fn bits_during(
  asked: Problem,
  step: Transition,
  guards: [GuardLine],
  leads_to: [List<Bool>],
) -> List<Bits> {
  proved require paths.is_table_for(asked, leads_to), asked.transitions.has(step)
  claim result.size == asked.size()
    and every state, bits in result { bits == largest_of(guards, asked.transitions, step, state) }

  var bits = List.filled(leads_to.size, Bits(0))
  for at, guard in guards {
    invariant bits.size == asked.size() and every state, count in bits {
      count == largest_of(guards[..at], asked.transitions, step, state)
    }

    if guard.step is some(only) and only != step { continue }
    if guard.state is some(state) {
      if state != step.from and state != step.to { bits[state] = max(bits[state], guard.bits) }
      continue
    }

    for state in 0..leads_to.size {
      if star_covers(step, state, leads_to) { bits[state] = max(bits[state], guard.bits) }
    }
  }

  bits
}

// `*` skips a state on the way, since the transition can always leave its exact value.
inline fn star_covers(step: Transition, state: Int, leads_to: [List<Bool>]) -> Bool {
  state != step.from
    and state != step.to
    and not (leads_to[step.from][state] and leads_to[state][step.to])
}

// Says whether it covers no state during any of these transitions.
fn GuardLine.is_idle(self, asked: Problem, steps: [Transition], leads_to: [List<Bool>]) -> Bool {
  proved require paths.is_table_for(asked, leads_to), @bits > 0
  proved require if @state is some(state) { state < asked.size() }
  proved require every step in steps { asked.transitions.has(step) }
  claim result == every step in steps {
    every state in 0..asked.size() { @asks(asked.transitions, step, state) == 0 }
  }

  for step in steps {
    if @step is some(only) and only != step { continue }
    if @state is some(state) {
      if state == step.from or state == step.to { continue }
      prove @asks(asked.transitions, step, state) > 0
      return false
    }

    for state in 0..leads_to.size {
      if star_covers(step, state, leads_to) { return false }
    }
  }

  true
}
