// The text that's printed for an assignment.
import ./assignment { Assignment }
import ./word

// These lines are valid input, so that they can be pasted back once the values have shipped.
pub fn constants(found: Assignment) -> Text {
  asked = found.problem
  name_size = asked.states.map(state => state.name.size).max() else 0
  var text = "Constants\n"
  for at, state in asked.states {
    text.add("  state {state.name.pad_end(name_size)} = {word.hex(found.values[at], asked.width)}")
    text.add(if state.shipped is none { "\n" } else { "  # shipped\n" })
  }

  text
}
