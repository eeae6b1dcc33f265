// The text that's printed for an assignment.
import unicode
import ./assignment { Assignment }
import ./hazards { Hazard }
import ./problem { Transition }
import ./reading
import ./weakest
import ./word

// `input_hazards` are those that the parser found, and `samples` are values that the user wants to
// have read.
pub fn whole(found: Assignment, input_hazards: [Hazard], pair_count: Size, samples: [u64]) -> Text {
  sections = [
    section("Constants", constant_rows(found)),
    weakest_pairs(found, pair_count),
    weakest_guards(found, pair_count),
    section("Damaged values", damaged_value_rows(found)),
    cautions(found, hazards.in_assignment(found) + input_hazards),
    readings(found, samples),
  ]
  sections.filter(text => not text.is_empty()).join("\n")
}

// These lines are valid input, so that they can be pasted back once the values have shipped.
fn constant_rows(found: Assignment) -> List<List<Text>> {
  // Each state has one row, which begins with its name and ends with its own value.
  claim result.size == found.values.size
  claim every state, row in result {
    row.size > 0
      and row[0].starts_with("state {found.problem.name(state)} ")
      and row[0].ends_with(" = {word.hex(found.values[state], found.problem.width)}")
  }

  asked = found.problem
  name_size = asked.states.map(state => state.name.size).max() else 0
  var rows = List<List<Text>>()
  for at, state in asked.states {
    line = "state {state.name.pad_end(name_size)} = {hex(found, found.values[at])}"
    rows.push(if state.shipped is none { [line] } else { [line, "# shipped"] })
  }

  rows
}

fn weakest_pairs(found: Assignment, count: Size) -> Text {
  asked = found.problem
  rows = weakest.pairs(found, count).map(
    pair => separation_row(
      asked.name(pair.first),
      asked.name(pair.second),
      pair.bits,
      pair.required,
    )
  )

  total = found.values.size * (found.values.size - 1) / 2
  section("Weakest pairs ({rows.size} of {total})", rows)
}

fn weakest_guards(found: Assignment, count: Size) -> Text {
  asked = found.problem
  rows = weakest.guards(found, count).map(guard => {
    step = asked.transition_name(guard.from, guard.to)
    separation_row(step, asked.name(guard.state), guard.bits, guard.required)
  })

  total = asked.guarded.sum(step => step.bits.count(bits => bits > 0))
  section("Weakest guards ({rows.size} of {total})", rows)
}

fn separation_row(first: Str, second: Str, bits: Int, required: Int) -> List<Text> {
  [
    first,
    second,
    "{word.bits_text(bits)} apart",
    "{required} required",
    "{bits - required} to spare",
  ]
}

// Firmware is written from these rows, so a slip here could have it take one state for another.
fn damaged_value_rows(found: Assignment) -> List<List<Text>> {
  // Each state's row gives its own tolerance, value and name, and the last row rejects the rest.
  claim result.size == found.values.size + 1
  claim every state, value in found.values {
    result[state] is [how_near, digits, verdict]
      and how_near.bytes == words_for_tolerance(reading.tolerance(found, state))
      and word.spells(digits, value)
      and verdict == "read as {found.problem.name(state)}"
  }

  claim result[found.values.size] == ["anything else", "", "reject"]

  var rows = List<List<Text>>()
  for state, value in found.values {
    flips = reading.tolerance(found, state)
    how_near = if flips == 0 { "exactly" } else { "within {word.bits_text(flips)} of" }
    rows.push([how_near, hex(found, value), "read as {found.problem.name(state)}"])
  }

  rows.push(["anything else", "", "reject"])
  rows
}

spec fn words_for_tolerance(flips: Int) -> [u8] {
  match flips {
    0 => "exactly".bytes
    1 => "within 1 bit of".bytes
    else => "within ".bytes + decimal_with_commas(flips) + " bits of".bytes
  }
}

fn cautions(found: Assignment, all: [Hazard]) -> Text {
  var rows = List<List<Text>>()
  for hazard in all { rows.push([caution(found, hazard)]) }
  section("Cautions", rows)
}

fn caution(found: Assignment, hazard: Hazard) -> Text {
  asked = found.problem
  match hazard {
    :blank_memory(value, state) =>
      "blank memory holds {hex(found, value)}, which is read as {asked.name(state)}"
    :near_blank(value, flips, state) if asked.given_tolerance(state) > 0 => "blank memory holds {hex(found, value)}, which is only {word.bits_text(flips)} from being read as {asked.name(state)}"
    :near_blank(value, flips, state) => "blank memory holds {hex(found, value)}, which is only {word.bits_text(flips)} from {asked.name(state)}"
    :interrupted_write(from, to, value, state) => "an interrupted {asked.transition_name(from, to)} can leave {hex(found, value)}, which is read as {asked.name(state)}"
    :idle_guard(line) => "the guard on line {line} covers nothing"
  }
}

fn readings(found: Assignment, samples: [u64]) -> Text {
  steps = found.problem.distinct_transitions()
  var rows = List<List<Text>>()
  for value in samples {
    verdict = if reading.state_of(found, value) is some(state) {
      flips = word.distance(value, found.values[state])
      "read as {found.problem.name(state)}, with {word.bits_text(flips)} flipped"
    } else {
      rejection(found, steps, value)
    }

    rows.push([hex(found, value), verdict])
  }

  section("Values that you asked about", rows)
}

fn rejection(found: Assignment, steps: [Transition], value: u64) -> Text {
  suspects = steps
    .filter(step => word.can_leave(found.values[step.from], found.values[step.to], value))
    .map(step => found.problem.transition_name(step.from, step.to))
  if suspects.is_empty() { return "reject" }
  "reject, could be an interrupted {suspects.join(" or ")}"
}

// A section with no rows is left out.
fn section(title: Str, rows: [List<Text>]) -> Text {
  if rows.is_empty() { return "" }
  var text = "{title}\n"
  for line in unicode.format_table(rows, []).lines() { text.add("  {line}\n") }
  text
}

fn hex(found: Assignment, value: u64) -> Text { word.hex(value, found.problem.width) }
