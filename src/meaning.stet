// What the lines of a file ask for, as README.md describes them. The parser is proved against this,
// so it speaks of names and words, and calls none of the parser's functions.
part of parse

// The problem has all that the lines ask for, and nothing else.
spec fn says_just(lines: [Line], asked: Problem) -> Bool {
  gives_width(lines, asked.width)
    and lists_states(lines, asked.states)
    and gives_tolerances(lines, asked.width, asked.states)
    and gives_gaps(lines, asked)
    and gives_transitions(lines, asked)
    and gives_guards(lines, asked.states, asked.transitions, asked.guarded)
    and every line in lines { line.is_understood(asked.states) }
}

// A misspelled name or a missing word would make a line ask for nothing, so it has to be refused.
spec fn Line.is_understood(self, states: [State]) -> Bool {
  match @keyword {
    "apart" => @operands is [left, right, _]
      and (left == "*" or names_a_state(left, states))
      and (right == "*" or names_a_state(right, states))
      and (left == "*" or left != right)
    "clear" => @operands.size >= 3 and @operands.size % 2 == 1 and is_chain(@operands, states)
    else => true
  }
}

spec fn is_chain(words: [Str], states: [State]) -> Bool {
  every at, each in words {
    if at % 2 == 1 { each == "->" } else { names_a_state(each, states) }
  }
}

spec fn names_a_state(name: Str, states: [State]) -> Bool {
  any state in states { state.name == name }
}

spec fn gives_width(lines: [Line], width: Int) -> Bool {
  (any line in lines { line.keyword == "width" }) and every line in lines {
    line.keyword != "width" or (line.operands is [bits] and value_of_digits(bits, 10) == width)
  }
}

// There's a state for each `state` line, in the same order.
spec fn lists_states(lines: [Line], states: [State]) -> Bool {
  listed = lines.filter(line => line.keyword == "state")
  listed.size == states.size and every at, state in states { listed[at].declares(state) }
}

spec fn Line.declares(self, state: State) -> Bool {
  match @operands {
    [name] => state.name == name and state.shipped is none
    [name, "=", text] =>
      state.name == name and state.shipped is some(value) and value == written_value(text)
    else => false
  }
}

spec fn written_value(text: [u8]) -> Int {
  plain = text.replace("_", "").lower_ascii()
  if plain.starts_with("0x") { return value_of_digits(plain[2..], 16) }
  if plain.starts_with("0b") { return value_of_digits(plain[2..], 2) }
  value_of_digits(plain, 10)
}

// A state has the number of every line that names it, or else of every line for `*`, or else none.
spec fn gives_tolerances(lines: [Line], width: Int, states: [State]) -> Bool {
  (every line in lines {
    line.keyword != "tolerate" or line.is_tolerance(width, states)
  })
    and every state in states {
      has_own_line = any line in lines { line.tolerance_for(state.name) is not none }
      is_given_as(lines, if has_own_line { state.name } else { "*" }, state.given_tolerance)
    }
}

spec fn Line.is_tolerance(self, width: Int, states: [State]) -> Bool {
  @operands is [name, bits]
    and (name == "*" or names_a_state(name, states))
    and 2 * value_of_digits(bits, 10) < width
}

spec fn is_given_as(lines: [Line], name: Str, flips: Flips?) -> Bool {
  (flips is not none) == (any line in lines { line.tolerance_for(name) is not none })
    and every line in lines {
      if line.tolerance_for(name) is some(bits) { flips is some(given) and given == bits }
    }
}

spec fn Line.tolerance_for(self, name: Str) -> Int? {
  if @keyword == "tolerate" and @operands is [named, bits] and named == name {
    value_of_digits(bits, 10)
  } else {
    none
  }
}

// Two states that no line covers only have to differ.
spec fn gives_gaps(lines: [Line], asked: Problem) -> Bool {
  every a in 0..asked.size() {
    every b in 0..asked.size() {
      bits = largest_gap(lines, asked.name(a), asked.name(b))
      a == b or (asked.listed_gap(a, b) == bits and asked.gap(a, b) == max(bits, 1))
    }
  }
}

spec fn largest_gap(lines: [Line], a: Str, b: Str) -> Int {
  claim every line in lines { result >= line.gap_between(a, b) }

  last = lines.last() else return 0
  max(largest_gap(lines[..lines.size - 1], a, b), last.gap_between(a, b))
}

// Returns 0 if the line doesn't cover these two states.
spec fn Line.gap_between(self, a: Str, b: Str) -> Int {
  if @keyword == "apart"
      and @operands is [left, right, bits]
      and ((covers(left, a) and covers(right, b)) or (covers(left, b) and covers(right, a))) {
    value_of_digits(bits, 10)
  } else {
    0
  }
}

spec fn covers(operand: Str, name: Str) -> Bool { operand == "*" or operand == name }

spec fn gives_transitions(lines: [Line], asked: Problem) -> Bool {
  every from in 0..asked.size() {
    every to in 0..asked.size() {
      has_step(asked, from, to)
        == any line in lines { line.clears(asked.name(from), asked.name(to)) }
    }
  }
}

spec fn has_step(asked: Problem, from: Int, to: Int) -> Bool {
  any step in asked.transitions { step.from == from and step.to == to }
}

spec fn Line.clears(self, from: Str, to: Str) -> Bool {
  @keyword == "clear" and joins(@operands, from, to)
}

// Every other word is an arrow, which joins the names on either side of it.
spec fn joins(words: [Str], from: Str, to: Str) -> Bool {
  any arrow in 1..words.size - 1 {
    arrow % 2 == 1 and words[arrow - 1] == from and words[arrow + 1] == to
  }
}

// Every transition has its guards, and is only left out if it has none.
spec fn gives_guards(
  lines: [Line],
  states: [State],
  steps: [Transition],
  guarded: [GuardedStep],
) -> Bool {
  (every line in lines { line.keyword != "guard" or line.is_guard(states, steps) })
    and (every row in guarded {
      step = Transition { from: row.from, to: row.to }
      steps.has(step) and are_largest_guards(lines, states, steps, step, row.bits)
    })
    and every step in steps {
      (any row in guarded { row.from == step.from and row.to == step.to })
        or every state in 0..states.size {
          every line in lines { line.guard_on(states, steps, step, state) == 0 }
        }
    }
}

// There's a hazard for each guard line that covers no state during any transition, and no other.
spec fn lists_idle_guards(
  lines: [Line],
  states: [State],
  steps: [Transition],
  hazards: [Hazard],
) -> Bool {
  (every line in lines {
    not line.is_idle_guard(states, steps) or hazards.has(:idle_guard(line.number))
  })
    and every hazard in hazards {
      any line in lines {
        hazard == :idle_guard(line.number) and line.is_idle_guard(states, steps)
      }
    }
}

spec fn Line.is_idle_guard(self, states: [State], steps: [Transition]) -> Bool {
  @keyword == "guard" and every step in steps {
    every state in 0..states.size { @guard_on(states, steps, step, state) == 0 }
  }
}

spec fn Line.is_guard(self, states: [State], steps: [Transition]) -> Bool {
  match @operands {
    [name, _] => name == "*" or names_a_state(name, states)
    [name, _, "during", from, "->", to] => (name == "*"
        or (names_a_state(name, states) and name != from and name != to))
      and any step in steps {
        is_named(states, step.from, from) and is_named(states, step.to, to)
      }
    else => false
  }
}

spec fn are_largest_guards(
  lines: [Line],
  states: [State],
  steps: [Transition],
  step: Transition,
  row: [Bits],
) -> Bool {
  row.size == states.size and every state, bits in row {
    (every line in lines { line.guard_on(states, steps, step, state) <= bits })
      and (bits == 0 or any line in lines { line.guard_on(states, steps, step, state) == bits })
  }
}

// Returns 0 if the line doesn't cover this state during this transition.
spec fn Line.guard_on(
  self,
  states: [State],
  steps: [Transition],
  step: Transition,
  state: Int,
) -> Int {
  if @keyword != "guard" or state == step.from or state == step.to { return 0 }
  [name, bits, ..] = @operands else return 0
  covers_step = @operands.size == 2
    or (@operands is [_, _, _, from, _, to]
      and is_named(states, step.from, from)
      and is_named(states, step.to, to))
  covers_state = if name == "*" {
    not (paths.leads_to(steps, step.from, state) and paths.leads_to(steps, state, step.to))
  } else {
    is_named(states, state, name)
  }

  if covers_step and covers_state { value_of_digits(bits, 10) } else { 0 }
}

spec fn is_named(states: [State], state: Int, name: Str) -> Bool {
  0 <= state < states.size and states[state].name == name
}

spec fn words_in(whole: [u8]) -> [List<u8>] { whole.cut('#').0.word_list() }

spec fn Line.has_words(self, words: [List<u8>]) -> Bool {
  words.size == 1 + @operands.size
    and words[0] == @keyword.bytes
    and every at, operand in @operands { words[at + 1] == operand.bytes }
}
