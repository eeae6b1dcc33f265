// Reads the `guard` lines, and works out which states each transition is guarded against.
part of parse

// A state of none is `*`, and a step of none is every transition.
data GuardLine { state: Size?, bits: Bits, step: Transition? }

// Returns each transition that has any guard, in the order that they were first listed.
fn read_guards(lines: [Line], positions: Map<Text, Size>, asked: Problem) -> List<GuardedStep> {
  proved require is_index(positions, asked.states)
  claim if succeeds { gives_guards(lines, asked.states, asked.transitions, result) }
  claim if succeeds {
    every row in result { row.is_for(asked.size()) }
  }

  var guards = List<GuardLine>()
  for at, line in lines {
    invariant are_read(guards, lines[..at], asked)

    if line.keyword == "guard" { guards.push(read_guard(line, positions, asked)) }
  }

  if guards.is_empty() { return [] }
  leads_to = paths.table_for(asked)
  var guarded = List<GuardedStep>()
  steps = asked.distinct_transitions()
  for at, step in steps {
    invariant every done in steps[..at] { is_settled(guards, asked, done, guarded) }

    bits = bits_during(asked, step, guards, leads_to)
    if bits.any(count => count > 0) {
      guarded.push(GuardedStep { from: step.from, to: step.to, bits })
    }
  }

  guarded
}

fn read_guard(line: Line, positions: Map<Text, Size>, asked: Problem) -> GuardLine {
  proved require line.keyword == "guard", is_index(positions, asked.states)
  claim if succeeds {
    line.is_guard(asked.states, asked.transitions) and result.says(line, asked)
  }

  usage = "expected `guard NAME BITS`, which may go on with `during NAME -> NAME`"
  [name, count, ..] = line.operands else fail line.mistake(usage)
  state: Size? = if name == "*" { none } else { position_of(line, name, positions) }
  bits = Bits(read_bit_count(line, count, asked.width))
  if line.operands.size == 2 { return GuardLine { state, bits, step: none } }

  [_, _, "during", from, "->", to] = line.operands else fail line.mistake(usage)
  step = Transition {
    from: position_of(line, from, positions),
    to: position_of(line, to, positions),
  }

  if not asked.transitions.has(step) {
    fail line.mistake("{from} -> {to} isn't a step of any `clear` line")
  }

  if state == step.from or state == step.to {
    fail line.mistake("{name} can't be guarded during {from} -> {to}, which it's an end of")
  }

  GuardLine { state, bits, step }
}

// Returns each state's largest guard during a transition.
fn bits_during(
  asked: Problem,
  step: Transition,
  guards: [GuardLine],
  leads_to: [List<Bool>],
) -> List<Bits> {
  proved require paths.is_table_for(asked, leads_to), asked.transitions.has(step)
  claim result.size == asked.size()
    and every state, bits in result { bits == largest_of(guards, asked.transitions, step, state) }

  var bits = List.filled(leads_to.size, Bits(0))
  for at, guard in guards {
    invariant bits.size == asked.size() and every state, count in bits {
      count == largest_of(guards[..at], asked.transitions, step, state)
    }

    if guard.step is some(only) and only != step { continue }
    if guard.state is some(state) {
      if state != step.from and state != step.to { bits[state] = max(bits[state], guard.bits) }
      continue
    }

    // `*` skips a state on the way, since the transition can always leave its exact value.
    for state in 0..leads_to.size {
      if state == step.from or state == step.to { continue }
      is_on_the_way = leads_to[step.from][state] and leads_to[state][step.to]
      if not is_on_the_way { bits[state] = max(bits[state], guard.bits) }
    }
  }

  bits
}
