// Runs the real main on a simulated machine, for the tests of the whole command.
import server/scenarios { CommandResult, run_command }
import /src/main
import /src/problem { Problem }

// The machine also has this in the file shipped.txt.
pub const all_shipped = """
  width 8
  state BLANK = 0xFF
  state LOADED = 0x0F
  state OK = 0x00
  clear BLANK -> LOADED -> OK
  apart * * 2
  """

pub const three_shipped = """
  width 16
  state ERASED = 0xFFFF
  state UNVERIFIED = 0x5AA5
  state APPROVED = 0xC33C
  apart * * 4
  """

pub fn with_tool(scene: fn()) {
  scenarios.run(main.main, autostart: false, files: [("shipped.txt", all_shipped)], scene)
}

pub fn refusal(exit_code: u8, message: Str) -> CommandResult {
  CommandResult { exit_code, stderr: "far-apart: {message}\n" }
}

pub fn expect_report(arguments: Str, input: Str, expected: Str) {
  with_tool(() => {
    expect run_command(arguments, input: input) == CommandResult { stdout: expected }
  })
}

pub fn expect_refusal(input: Str, exit_code: u8, message: Str) {
  with_tool(() => {
    expect run_command("", input: input) == refusal(exit_code, message)
  })
}

// Writes a problem as a file.
pub fn input_for(asked: Problem) -> Text {
  var text = "width {asked.width}\n"
  for at, state in asked.states {
    text.add("state {state.name}")
    text.add(if state.shipped is some(value) { " = {value}\n" } else { "\n" })
    if state.given_tolerance is some(bits) { text.add("tolerate {state.name} {bits}\n") }
    for other in 0..at {
      if asked.listed_gap(at, other) == 0 { continue }
      text.add("apart {state.name} {asked.name(other)} {asked.gap(at, other)}\n")
    }
  }

  for step in asked.transitions {
    text.add("clear {asked.name(step.from)} -> {asked.name(step.to)}\n")
  }

  for step in asked.guarded {
    for state, bits in step.bits {
      if bits == 0 { continue }
      text.add(
        "guard {asked.name(state)} {bits} during {asked.name(step.from)} -> {asked.name(step.to)}\n"
      )
    }
  }

  text
}
