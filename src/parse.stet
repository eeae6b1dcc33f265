// Reads a problem from lines such as these, in which # starts a comment:
//
//   width 32
//   state BLANK = 0xFFFFFFFF
//   state APPROVED
//   apart APPROVED * 16
//   clear BLANK -> APPROVED
import ./problem { Gap, Problem, State }
import ./word { Width }

pub type Mistake { pub readonly line: Int?, pub readonly message: Text }

pub fn Mistake.text(self) -> Text {
  if @line is some(line) { "line {line}: {@message}" } else { @message }
}

type Line { number: Int, keyword: Str, operands: List<Str> }

fn Line.mistake(self, message: Str) -> Mistake { Mistake { line: @number, message } }

// The lines may come in any order, so `*` also covers states that are listed further down.
pub fn problem_from(text: Str) -> Problem {
  lines = split_lines(text)
  width = read_width(lines)
  var states = List<State>(), positions = Map<Text, Size>()
  for line in lines {
    if line.keyword != "state" { continue }
    state = read_state(line, width)
    if positions.has(state.name) { fail line.mistake("{state.name} is listed twice") }
    positions[state.name] = states.size
    states.push(state)
  }

  if states.is_empty() { fail Mistake { line: none, message: "no state is listed" } }
  var result = Problem(width, states)
  for line in lines {
    if line.keyword == "apart" { read_separation(line, positions, edit result) }
    if line.keyword == "clear" { read_transitions(line, positions, edit result) }
  }

  result
}

// Reads a word in hexadecimal (0x), binary (0b) or decimal. Underscores may group its digits.
pub fn value_from(text: Str, width: Width) -> u64? {
  value = try number_from(text)
  if word.fits(value, width) { value } else { none }
}

pub fn bad_value_message(text: Str, width: Width) -> Text {
  "expected a value of {word.bits_text(width)}, written like 0x1F, 0b101 or 31, but found {text}"
}

fn number_from(text: Str) -> u64? {
  plain = text.replace("_", "").lower_ascii()
  if plain.strip_prefix("0x") is some(digits) { return digits_value(digits, 16) }
  if plain.strip_prefix("0b") is some(digits) { return digits_value(digits, 2) }

  // C would read 010 as octal, and guessing wrong would change a shipped value.
  if plain.size > 1 and plain.starts_with("0") { return none }
  digits_value(plain, 10)
}

fn digits_value(digits: Str, radix: Int) -> u64? {
  require 2 <= radix <= 16

  if digits.is_empty() { return none }
  var value: u64 = 0
  for digit in digits.bytes {
    shifted = try value.checked_mul(u64(radix))
    value = try shifted.checked_add(u64(try digit.to_digit(radix)))
  }

  value
}

fn split_lines(text: Str) -> List<Line> {
  var lines = List<Line>()
  for index, whole in text.trim_prefix("\u{feff}").lines() {
    (content, comment) = whole.cut('#')

    // An editor shows what follows as a line of its own, so skipping it could lose a requirement.
    if comment is some(rest) and rest.trim_end().has('\r') {
      fail Mistake { line: index + 1, message: "a comment ends in CR alone, and not LF or CR LF" }
    }

    words = content.words().list()
    keyword = words.first() else continue
    line = Line { number: index + 1, keyword, operands: copy words[1..] }
    if keyword is not "width" | "state" | "apart" | "clear" {
      fail line.mistake("expected width, state, apart or clear, but found {keyword}")
    }

    lines.push(line)
  }

  lines
}

fn read_width(lines: [Line]) -> Width {
  var width: Width? = none
  for line in lines {
    if line.keyword != "width" { continue }
    if width is not none { fail line.mistake("the width is given twice") }
    [bits] = line.operands else fail line.mistake("expected `width BITS`")
    width = Width(read_bit_count(line, bits, 64))
  }

  width else fail Mistake { line: none, message: "a line such as `width 32` is missing" }
}

fn read_bit_count(line: Line, text: Str, most: Width) -> Width {
  if text.parse_digits(10) is some(bits) and 1 <= bits <= most { return bits }
  fail line.mistake("expected a number of bits from 1 to {most}, but found {text}")
}

fn read_state(line: Line, width: Width) -> State {
  match line.operands {
    [name] => State { name: read_name(line, name) }
    [name, "=", text] => State {
      name: read_name(line, name),
      shipped: read_value(line, text, width),
    }
    else => fail line.mistake("expected `state NAME` or `state NAME = VALUE`")
  }
}

fn read_name(line: Line, name: Str) -> Text {
  if name[0].is_digit() or not name.bytes.all(c => c.is_letter() or c.is_digit() or c == '_') {
    fail line.mistake("a name has to be a C identifier, and {name} isn't")
  }

  name
}

fn read_value(line: Line, text: Str, width: Width) -> u64 {
  value_from(text, width) else fail line.mistake(bad_value_message(text, width))
}

fn read_separation(line: Line, positions: Map<Text, Size>, edit result: Problem) {
  [left, right, bits] = line.operands else fail line.mistake("expected `apart NAME NAME BITS`")
  if left == right and left != "*" { fail line.mistake("{left} can't be apart from itself") }
  gap = Gap(read_bit_count(line, bits, result.width))
  (left_start, left_end) = states_named(line, left, positions)
  (right_start, right_end) = states_named(line, right, positions)
  for a in left_start..left_end {
    for b in right_start..right_end {
      if a != b { result.separate(a, b, gap) }
    }
  }
}

// Returns the range of positions that a name, or `*`, stands for.
fn states_named(line: Line, name: Str, positions: Map<Text, Size>) -> (Int, Int) {
  if name == "*" { return (0, positions.size) }
  state = position_of(line, name, positions)
  (state, state + 1)
}

fn read_transitions(line: Line, positions: Map<Text, Size>, edit result: Problem) {
  words = line.operands
  usage = "expected `clear NAME -> NAME`, which may go on with `-> NAME`"
  if words.size < 3 or words.size % 2 == 0 { fail line.mistake(usage) }
  for arrow in 1..words.size by 2 {
    if words[arrow] != "->" { fail line.mistake(usage) }
    from = position_of(line, words[arrow - 1], positions)
    to = position_of(line, words[arrow + 1], positions)
    if from == to {
      fail line.mistake("{words[arrow - 1]} can't be cleared to itself")
    }

    result.add_transition(from, to)
  }
}

fn position_of(line: Line, name: Str, positions: Map<Text, Size>) -> Size {
  positions.get(name) else fail line.mistake("no state is named {name}")
}
