import ./problem { Transition }

const sample = """
  apart * * 2   # This covers the states below.
  width 8
  state BLANK = 0xFF
  state LOADED
  state APPROVED

  apart APPROVED * 4
  apart LOADED APPROVED 3
  clear BLANK -> LOADED -> APPROVED
  """

test "every kind of line is read" {
  parsed = problem_from(sample)
  expect parsed.width == 8
  expect parsed.states.map(state => state.name) == ["BLANK", "LOADED", "APPROVED"]
  expect parsed.states.map(state => state.shipped) == [0xff, none, none]
  expect (parsed.gap(0, 1), parsed.gap(0, 2), parsed.gap(1, 2)) == (2, 4, 4)
  expect parsed.transitions == [Transition { from: 0, to: 1 }, Transition { from: 1, to: 2 }]
}

test "a file from Windows reads the same" {
  expect problem_from("\u{feff}" + sample.replace("\n", "\r\n")) == problem_from(sample)
}

test "a value reads back in each notation" (value: u64) {
  expect number_from("{value}") == value
  expect number_from(word.hex(value, 64)) == value
  expect number_from("0b{value.to_radix(2)}") == value
}

expect number_from("0xFFFF_FFFF_FFFF_FFFF") == u64.max_value()
expect number_from(each("", "0x", "-1", "010", "0b2", "12a", "0x1_0000_0000_0000_0000")) is none

fn mistake_in(text: Str) -> Text {
  _ = problem_from(text) catch mistake { return mistake.text() }
  "none"
}

table Faulty | line: Str         | message: Str {
  keyword    | "State C"         | "expected width, state, apart or clear, but found State"
  two_widths | "width 8"         | "the width is given twice"
  twice      | "state A"         | "A is listed twice"
  name       | "state 2B"        | "a name has to be a C identifier, and 2B isn't"
  no_spaces  | "state C=1"       | "a name has to be a C identifier, and C=1 isn't"
  no_value   | "state C ="       | "expected `state NAME` or `state NAME = VALUE`"
  wide_value | "state C = 256"   | "expected a value of 8 bits, written like 0x1F, 0b101 or 31, but found 256"
  no_gap     | "apart A B"       | "expected `apart NAME NAME BITS`"
  zero_gap   | "apart A B 0"     | "expected a number of bits from 1 to 8, but found 0"
  wide_gap   | "apart A B 9"     | "expected a number of bits from 1 to 8, but found 9"
  same_pair  | "apart A A 2"     | "A can't be apart from itself"
  unknown    | "apart A C 2"     | "no state is named C"
  backward   | "clear A <- B"    | "expected `clear NAME -> NAME`, which may go on with `-> NAME`"
  unfinished | "clear A -> B ->" | "expected `clear NAME -> NAME`, which may go on with `-> NAME`"
  to_itself  | "clear A -> A"    | "A can't be cleared to itself"
  to_all     | "clear A -> *"    | "no state is named *"
}

test "a mistake is reported with its line" {
  faulty = each(Faulty.all)
  expect mistake_in("width 8\nstate A\nstate B\n{faulty.line}") == "line 4: {faulty.message}"
}

expect mistake_in("state A") == "a line such as `width 32` is missing"
expect mistake_in("width 8") == "no state is listed"
expect mistake_in("width 65") == "line 1: expected a number of bits from 1 to 64, but found 65"

test "damaged input is read or refused, and never panics" (position: u16, byte: u8?) {
  var input = copy sample.bytes
  index = Int(position) % input.size
  if byte is some(new) { input[index] = new } else { input.truncate(index) }
  _ = mistake_in(input.utf8_lossy())
}
