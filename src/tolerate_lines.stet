// Reads the `tolerate` lines, which say how many bits the firmware corrects.
part of parse

fn with_tolerances(
  lines: [Line],
  positions: Map<Text, Size>,
  states: [State],
  width: Width,
) -> List<State> {
  proved require is_index(positions, states)
  claim if succeeds { gives_tolerances(lines, width, result) }
  claim if succeeds {
    result.size == states.size and every at, state in result {
      state.name == states[at].name and state.shipped == states[at].shipped
    }
  }

  given = read_tolerances(lines, positions, width)
  states.map(state => State { ..state, given_tolerance: given.get(state.name) else given.get("*") })
}

// Returns the number for each name that has one, where `*` counts as a name.
fn read_tolerances(lines: [Line], positions: Map<Text, Size>, width: Width) -> Map<Text, Flips> {
  claim if succeeds {
    every name: Text { is_given_as(lines, name, result.get(name)) }
  }

  claim if succeeds {
    every line in lines {
      line.keyword != "tolerate"
        or (line.operands is [name, bits]
          and (name == "*" or positions.has(name))
          and 2 * value_of_digits(bits, 10) < width)
    }
  }

  var given = Map<Text, Flips>()
  for at, line in lines {
    invariant every name: Text { is_given_as(lines[..at], name, given.get(name)) }

    if line.keyword != "tolerate" { continue }
    [name, count] = line.operands else fail line.mistake("expected `tolerate NAME BITS`")
    if name != "*" { _ = position_of(line, name, positions) }
    flips = read_flip_count(line, count, width)
    if given.get(name) is some(earlier) and earlier != flips {
      fail line.mistake("{name} is already said to tolerate {word.bits_text(earlier)}")
    }

    given[name] = flips
  }

  given
}

fn read_flip_count(line: Line, text: Str, width: Width) -> Flips {
  most = (width - 1) / 2
  if text.parse_digits(10) is some(flips) and flips <= most { return Flips(flips) }
  fail line.mistake("expected a number of bits from 0 to {most}, but found {text}")
}
