// Reads the `guard` lines, and works out which states each transition is guarded against.
part of parse

// A state of none is `*`, and a step of none is every transition.
data GuardLine { state: Size?, bits: Bits, step: Transition? }

// Returns each transition that has any guard, in the order that they were first listed.
fn read_guards(lines: [Line], positions: Map<Text, Size>, asked: Problem) -> List<GuardedStep> {
  var guards = List<GuardLine>()
  for line in lines {
    if line.keyword == "guard" { guards.push(read_guard(line, positions, asked)) }
  }

  if guards.is_empty() { return [] }
  leads_to = paths.table_for(asked)
  var guarded = List<GuardedStep>()
  for step in asked.distinct_transitions() {
    bits = bits_during(step, guards, leads_to)
    if bits.any(count => count > 0) {
      guarded.push(GuardedStep { from: step.from, to: step.to, bits })
    }
  }

  guarded
}

fn read_guard(line: Line, positions: Map<Text, Size>, asked: Problem) -> GuardLine {
  usage = "expected `guard NAME BITS`, which may go on with `during NAME -> NAME`"
  [name, count, ..] = line.operands else fail line.mistake(usage)
  state: Size? = if name == "*" { none } else { position_of(line, name, positions) }
  bits = Bits(read_bit_count(line, count, asked.width))
  if line.operands.size == 2 { return GuardLine { state, bits, step: none } }

  [_, _, "during", from, "->", to] = line.operands else fail line.mistake(usage)
  step = Transition {
    from: position_of(line, from, positions),
    to: position_of(line, to, positions),
  }

  if not asked.transitions.has(step) {
    fail line.mistake("{from} -> {to} isn't a step of any `clear` line")
  }

  if state == step.from or state == step.to {
    fail line.mistake("{name} can't be guarded during {from} -> {to}, which it's an end of")
  }

  GuardLine { state, bits, step }
}

// Returns each state's largest guard during a transition.
fn bits_during(step: Transition, guards: [GuardLine], leads_to: [List<Bool>]) -> List<Bits> {
  var bits = List.filled(leads_to.size, Bits(0))
  for guard in guards {
    if guard.step is some(only) and only != step { continue }
    if guard.state is some(state) {
      if state != step.from and state != step.to { bits[state] = max(bits[state], guard.bits) }
      continue
    }

    // A state that's on the way can always be left exactly, as the two ends can.
    for state in 0..leads_to.size {
      is_on_the_way = leads_to[step.from][state] and leads_to[state][step.to]
      if not is_on_the_way { bits[state] = max(bits[state], guard.bits) }
    }
  }

  bits
}
