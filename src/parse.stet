// Reads a problem from lines such as these, in which # starts a comment:
//
//   width 32
//   state BLANK = 0xFFFFFFFF
//   state APPROVED
//   apart APPROVED * 16
//   clear BLANK -> APPROVED
//   guard * 4 during BLANK -> APPROVED
//   tolerate APPROVED 1
part guard_lines, tolerate_lines, meaning, proofs/coverage

import ./hazards { Hazard }
import ./paths
import ./problem { Bits, Flips, Gap, GuardedStep, Problem, State, Transition }
import ./word { Width }

// What a file asks for, and the hazards that can be seen before any value is chosen.
pub data Input { problem: Problem, hazards: List<Hazard> }

pub type Mistake { pub readonly line: Int?, pub readonly message: Text }

pub fn Mistake.text(self) -> Text {
  if @line is some(line) { "line {line}: {@message}" } else { @message }
}

type Line { number: Int, keyword: Str, operands: List<Str> }

fn Line.mistake(self, message: Str) -> Mistake { Mistake { line: @number, message } }

// The lines may come in any order, so `*` also covers states that are listed further down.
pub fn input_from(text: Str) -> Input {
  // No requirement is lost, and none is made up.
  claim if succeeds { says_just(split_lines(text), result.problem) }

  // The hazards are just the guard lines that cover nothing.
  claim if succeeds {
    lists_idle_guards(
      split_lines(text),
      result.problem.states,
      result.problem.transitions,
      result.hazards,
    )
  }

  lines = split_lines(text)
  width = read_width(lines)
  var states = List<State>(), positions = Map<Text, Size>()
  for at, line in lines {
    invariant lists_states(lines[..at], states) and is_index(positions, states)

    if line.keyword != "state" { continue }
    state = read_state(line, width)
    if positions.has(state.name) { fail line.mistake("{state.name} is listed twice") }
    positions[state.name] = states.size
    states.push(state)
  }

  if states.is_empty() { fail Mistake { line: none, message: "no state is listed" } }
  var asked = Problem(width, with_tolerances(lines, positions, states, width))
  for at, line in lines {
    invariant gives_gaps(lines[..at], asked) and gives_transitions(lines[..at], asked)
    invariant every done in lines[..at] { done.is_understood(asked.states) }

    if line.keyword == "apart" { read_separation(line, positions, edit asked) }
    if line.keyword == "clear" { read_transitions(line, positions, edit asked) }
  }

  // What a guard covers depends on all of the transitions.
  guards = read_guards(lines, positions, asked)
  for step in guards.guarded { asked.add_guards(step) }
  Input { problem: asked, hazards: guards.idle }
}

// Reads a word in hexadecimal (0x), binary (0b) or decimal. Underscores may group its digits.
pub fn value_from(text: Str, width: Width) -> u64? {
  value = try number_from(text)
  if word.fits(value, width) { value } else { none }
}

pub fn bad_value_message(text: Str, width: Width) -> Text {
  "expected a value of {word.bits_text(width)}, written like 0x1F, 0b101 or 31, but found {text}"
}

// Each position is found by its state's name, and by no other.
spec fn is_index(positions: Map<Text, Size>, states: [State]) -> Bool {
  positions.size == states.size
    and (every at, state in states { positions.get(state.name) == at })
    and every name, at in positions { at < states.size and states[at].name == name }
}

fn number_from(text: Str) -> u64? {
  claim if result is some(value) { value == written_value(text) }

  plain = text.replace("_", "").lower_ascii()
  if plain.strip_prefix("0x") is some(digits) { return digits_value(digits, 16) }
  if plain.strip_prefix("0b") is some(digits) { return digits_value(digits, 2) }

  // C would read 010 as octal, and guessing wrong would change a shipped value.
  if plain.size > 1 and plain.starts_with("0") { return none }
  digits_value(plain, 10)
}

fn digits_value(digits: Str, radix: Int) -> u64? {
  require 2 <= radix <= 16
  claim if result is some(value) { value == value_of_digits(digits, radix) }

  if digits.is_empty() { return none }
  var value: u64 = 0
  for digit in digits.bytes {
    shifted = try value.checked_mul(u64(radix))
    value = try shifted.checked_add(u64(try digit.to_digit(radix)))
  }

  value
}

fn split_lines(text: Str) -> List<Line> {
  spec wholes = text.trim_prefix("\u{feff}").lines()

  // Only blank lines and comments are left out.
  claim if succeeds {
    every whole in wholes {
      words_in(whole).is_empty() or any line in result { line.has_words(words_in(whole)) }
    }
  }

  claim if succeeds {
    every line in result {
      1 <= line.number <= wholes.size and line.has_words(words_in(wholes[line.number - 1]))
    }
  }

  claim if succeeds {
    every line in result {
      line.keyword is "width" | "state" | "apart" | "clear" | "guard" | "tolerate"
    }
  }

  var lines = List<Line>()
  for index, whole in text.trim_prefix("\u{feff}").lines() {
    (content, comment) = whole.cut('#')

    // An editor shows what follows as a line of its own, so skipping it could lose a requirement.
    if comment is some(rest) and break_before_text(rest) is some(name) {
      fail Mistake { line: index + 1, message: "a comment ends in {name}, and not LF or CR LF" }
    }

    words = content.words().list()
    keyword = words.first() else continue
    line = Line { number: index + 1, keyword, operands: copy words[1..] }
    if keyword is not "width" | "state" | "apart" | "clear" | "guard" | "tolerate" {
      fail line.mistake(
        "expected width, state, apart, clear, guard or tolerate, but found {keyword}"
      )
    }

    lines.push(line)
  }

  lines
}

// Returns the name of a comment's first line break, if there's any text after it.
fn break_before_text(comment: Str) -> Str? {
  var first: Str? = none
  for c in comment.chars {
    if break_name(c) is some(name) {
      first = first else name
    } else if first is not none and c is not ' ' | '\t' {
      return first
    }
  }

  none
}

// Apart from LF, these are the characters at which an editor may start a new line.
table break_name(c: Char) -> Str? {
  '\r'       => "CR alone"
  '\u{b}'    => "a vertical tab"
  '\u{c}'    => "a form feed"
  '\u{85}'   => "U+0085"
  '\u{2028}' => "U+2028"
  '\u{2029}' => "U+2029"
  else       => none
}

fn read_width(lines: [Line]) -> Width {
  claim if succeeds { gives_width(lines, result) }

  var width: Width? = none
  for at, line in lines {
    invariant if width is none {
      every done in lines[..at] { done.keyword != "width" }
    }

    if line.keyword != "width" { continue }
    if width is not none { fail line.mistake("the width is given twice") }
    [bits] = line.operands else fail line.mistake("expected `width BITS`")
    width = Width(read_bit_count(line, bits, 64))
  }

  width else fail Mistake { line: none, message: "a line such as `width 32` is missing" }
}

fn read_bit_count(line: Line, text: Str, most: Width) -> Width {
  if text.parse_digits(10) is some(bits) and 1 <= bits <= most { return bits }
  fail line.mistake("expected a number of bits from 1 to {most}, but found {text}")
}

fn read_state(line: Line, width: Width) -> State {
  match line.operands {
    [name] => State { name: read_name(line, name) }
    [name, "=", text] => State {
      name: read_name(line, name),
      shipped: read_value(line, text, width),
    }
    else => fail line.mistake("expected `state NAME` or `state NAME = VALUE`")
  }
}

fn read_name(line: Line, name: Str) -> Text {
  if name[0].is_digit() or not name.bytes.all(c => c.is_letter() or c.is_digit() or c == '_') {
    fail line.mistake("a name has to be a C identifier, and {name} isn't")
  }

  name
}

fn read_value(line: Line, text: Str, width: Width) -> u64 {
  value_from(text, width) else fail line.mistake(bad_value_message(text, width))
}

fn read_separation(line: Line, positions: Map<Text, Size>, edit asked: Problem) {
  proved require line.keyword == "apart", is_index(positions, asked.states)
  spec before = old asked
  claim asked.width == before.width and asked.states == before.states
  claim if succeeds { line.is_understood(asked.states) }
  claim asked.transitions == before.transitions and asked.guarded == before.guarded
  claim if succeeds {
    every a in 0..asked.size() {
      every b in 0..asked.size() {
        a == b
          or asked.listed_gap(a, b)
            == max(before.listed_gap(a, b), line.gap_between(asked.name(a), asked.name(b)))
      }
    }
  }

  [left, right, bits] = line.operands else fail line.mistake("expected `apart NAME NAME BITS`")
  if left == right and left != "*" { fail line.mistake("{left} can't be apart from itself") }
  gap = Gap(read_bit_count(line, bits, asked.width))
  (left_start, left_end) = states_named(line, left, positions)
  (right_start, right_end) = states_named(line, right, positions)
  for a in left_start..left_end {
    invariant has_raised(before, asked, gap, (left_start, a), (right_start, right_end))

    spec at_row = asked
    for b in right_start..right_end {
      invariant has_raised(at_row, asked, gap, (a, a + 1), (right_start, b))

      if a != b { asked.separate(a, b, gap) }
    }
  }
}

// The pairs with one state in each range now have at least the gap, and nothing else has changed.
spec fn has_raised(
  before: Problem,
  after: Problem,
  gap: Int,
  left: (Int, Int),
  right: (Int, Int),
) -> Bool {
  after.width == before.width
    and after.states == before.states
    and after.transitions == before.transitions
    and after.guarded == before.guarded
    and every a in 0..after.size() {
      every b in 0..after.size() {
        is_covered = (left.0 <= a < left.1 and right.0 <= b < right.1)
          or (left.0 <= b < left.1 and right.0 <= a < right.1)
        a == b
          or after.listed_gap(a, b)
            == max(before.listed_gap(a, b), if is_covered { gap } else { 0 })
      }
    }
}

// Returns the range of positions that a name, or `*`, stands for.
fn states_named(line: Line, name: Str, positions: Map<Text, Size>) -> (Int, Int) {
  if name == "*" { return (0, positions.size) }
  state = position_of(line, name, positions)
  (state, state + 1)
}

fn read_transitions(line: Line, positions: Map<Text, Size>, edit asked: Problem) {
  proved require line.keyword == "clear", is_index(positions, asked.states)
  spec before = old asked
  claim asked.width == before.width and asked.states == before.states
  claim asked.guarded == before.guarded
  claim if succeeds { line.is_understood(asked.states) }
  claim every a in 0..asked.size() {
    every b in 0..asked.size() { a == b or asked.listed_gap(a, b) == before.listed_gap(a, b) }
  }

  claim if succeeds {
    every a in 0..asked.size() {
      every b in 0..asked.size() {
        has_step(asked, a, b)
          == (has_step(before, a, b) or line.clears(asked.name(a), asked.name(b)))
      }
    }
  }

  words = line.operands
  usage = "expected `clear NAME -> NAME`, which may go on with `-> NAME`"
  if words.size < 3 or words.size % 2 == 0 { fail line.mistake(usage) }
  for arrow in 1..words.size by 2 {
    invariant arrow == 1 or is_chain(words[..arrow], asked.states)
    invariant every a in 0..asked.size() {
      every b in 0..asked.size() {
        has_step(asked, a, b)
          == (has_step(before, a, b) or joins(words[..arrow], asked.name(a), asked.name(b)))
      }
    }

    if words[arrow] != "->" { fail line.mistake(usage) }
    from = position_of(line, words[arrow - 1], positions)
    to = position_of(line, words[arrow + 1], positions)
    if from == to {
      fail line.mistake("{words[arrow - 1]} can't be cleared to itself")
    }

    asked.add_transition(from, to)
  }
}

fn position_of(line: Line, name: Str, positions: Map<Text, Size>) -> Size {
  positions.get(name) else fail line.mistake("no state is named {name}")
}
