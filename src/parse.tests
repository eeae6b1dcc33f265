import random

// Most tests have no use for an input's hazards.
pub fn problem_from(text: Str) -> Problem { input_from(text).problem }

const sample = """
  apart * * 2   # This covers the states below.
  width 8
  state BLANK = 0xFF
  state LOADED
  state APPROVED

  apart APPROVED * 4
  apart LOADED APPROVED 3
  clear BLANK -> LOADED -> APPROVED
  guard BLANK 3 during LOADED -> APPROVED
  tolerate APPROVED 1
  """

test "every kind of line is read" {
  parsed = problem_from(sample)
  expect parsed.width == 8
  expect parsed.states.map(state => state.name) == ["BLANK", "LOADED", "APPROVED"]
  expect parsed.states.map(state => state.shipped) == [0xff, none, none]
  expect parsed.states.map(state => state.given_tolerance) == [none, none, 1]
  expect (parsed.gap(0, 1), parsed.gap(0, 2), parsed.gap(1, 2)) == (2, 4, 4)
  expect parsed.transitions == [Transition { from: 0, to: 1 }, Transition { from: 1, to: 2 }]
  expect parsed.guarded == [GuardedStep { from: 1, to: 2, bits: [3, 0, 0] }]
}

test "`*` covers the states before and after a name, on either side of it" {
  line = each("apart * B 6", "apart B * 6")
  parsed = problem_from("width 8\nstate A\nstate B\n{line}\nstate C")
  expect (parsed.gap(0, 1), parsed.gap(1, 2), parsed.gap(0, 2)) == (6, 6, 1)
}

// Some of these differ only in case, begin with another, or are also keywords.
const awkward_names: List<Text> = ["A", "a", "AB", "_", "A1", "state", "apart", "clear", "width"]

fn any_notation(value: u64, edit rng: random.Rng) -> Text {
  match rng.below(4) {
    0 => "{value}"
    1 => "0x{value.hex(1)}"
    2 => "0X{(value >> 32).hex(8)}_{(value & 0xffff_ffff).hex(8).upper_ascii()}"
    else => "0b{value.to_radix(2)}"
  }
}

fn any_layout(line: Str, edit rng: random.Rng) -> Text {
  space = rng.choice([" ", "\t", "   "]) else " "
  ending = rng.choice(["\n", "\r\n", "\n\n", "# apart * * 1\n", " \n# state X\n"]) else "\n"
  "{if rng.chance(0.3) { space } else { "" }}{line.replace(" ", space)}{ending}"
}

// What's expected is kept by name as each line is written, and not in a Problem.
test "a file gives just what its lines ask for, in any order and layout" (seed: u64) {
  var rng = random.new(seed), names = copy awkward_names
  rng.shuffle(edit names)
  names.truncate(rng.between(2, names.size))
  width = rng.between(1, 64)
  var lines: List<Text> = ["width {width}"]
  var shipped = Map<Text, u64>(), gaps = Map<(Text, Text), Int>(), steps = List<Text>()
  for name in names {
    value = rng.next() >> (64 - width)
    if rng.chance(0.4) {
      shipped[name] = value
      lines.push("state {name} = {any_notation(value, edit rng)}")
    } else {
      lines.push("state {name}")
    }
  }

  for _ in 0..rng.below(7) {
    rng.shuffle(edit names)
    left: Text = if rng.chance(0.3) { "*" } else { names[0] }
    right: Text = if rng.chance(0.3) { "*" } else { names[1] }
    bits = rng.between(1, width)
    lines.push("apart {left} {right} {bits}")
    for a in names.filter(name => left == "*" or left == name) {
      for b in names.filter(name => right == "*" or right == name) {
        gaps[(a, b)] = max(gaps.get((a, b)) else 1, bits)
        gaps[(b, a)] = max(gaps.get((b, a)) else 1, bits)
      }
    }
  }

  for _ in 0..rng.below(4) {
    rng.shuffle(edit names)
    chain = names[..rng.between(2, names.size)]
    lines.push("clear {chain.join(" -> ")}")
    for at in 1..chain.size { steps.push("{chain[at - 1]} {chain[at]}") }
  }

  rng.shuffle(edit lines)
  var text = ""
  for line in lines { text.add(any_layout(line, edit rng)) }
  parsed = problem_from(if rng.chance(0.5) { text.trim_end() } else { text })

  expect parsed.width == width
  expect parsed.states.map(state => state.name).sorted() == names.sorted()
  for a, first in parsed.states {
    expect first.shipped == shipped.get(first.name)
    for b, second in parsed.states {
      if a != b {
        expect parsed.listed_gap(a, b) == (gaps.get((first.name, second.name)) else 0)
        expect parsed.gap(a, b) == (gaps.get((first.name, second.name)) else 1)
      }
    }
  }

  expect parsed.transitions.map(step => "{parsed.name(step.from)} {parsed.name(step.to)}").sorted()
    == steps.sorted()
}

// Lists each guarded transition with its bits for A to E.
fn guards_in(lines: Str) -> List<Text> {
  parsed = problem_from("width 8\n{lines}\nstate A\nstate B\nstate C\nstate D\nstate E")
  parsed.guarded.map(
    step => "{parsed.transition_name(step.from, step.to)} {step.bits.map(bits => Int(bits))}"
  )
}

test "the largest guard counts, and a transition is never guarded against its own ends" {
  expect guards_in("""
    guard C 5 during A -> B
    guard C 3
    guard * 4 during B -> C
    clear B -> C
    clear A -> B -> C -> D
    guard A 2
    """)
    == ["B -> C [4, 0, 0, 4, 4]", "A -> B [0, 0, 5, 0, 0]", "C -> D [2, 0, 0, 0, 0]"]
}

test "`*` skips the states on any path between the ends, and a name doesn't" {
  lines = "clear A -> B -> C -> D\nclear A -> D\nclear B -> E\nguard * 2 during A -> D"
  expect guards_in(lines) == ["A -> D [0, 0, 0, 0, 2]"]
  expect guards_in("{lines}\nguard C 1 during A -> D") == ["A -> D [0, 0, 1, 0, 2]"]
}

test "a guard may cover nothing" {
  expect guards_in(each("guard * 8", "guard A 1", "clear A -> B\nguard B 3")).is_empty()
}

// Tries every path that doesn't come back to a state.
fn is_reached(steps: [(Text, Text)], path: [Text], goal: Str) -> Bool {
  last = path[path.size - 1]
  last == goal
    or steps.any(
      ((from, to)) => from == last and not path.has(to) and is_reached(steps, path + [to], goal)
    )
}

test "a file gives just the guards that its lines ask for, in any order" (seed: u64) {
  var rng = random.new(seed), names: List<Text> = ["A", "B", "guard", "during", "a", "AB"]
  var lines = names.map(name => "state {name}") + ["width 8"], steps = List<(Text, Text)>()
  for _ in 0..rng.between(1, 8) {
    rng.shuffle(edit names)
    steps.push((names[0], names[1]))
    lines.push("clear {names[0]} -> {names[1]}")
  }

  var expected = Map<(Text, Text, Text), Int>()
  for _ in 0..rng.between(1, 5) {
    (named, bits) = (if rng.chance(0.5) { "*" } else { names[rng.below(6)][..] }, rng.between(1, 8))
    only = steps[rng.below(steps.size)]
    is_for_one = rng.chance(0.5) and named != only.0 and named != only.1
    lines.push("guard {named} {bits}{if is_for_one { " during {only.0} -> {only.1}" } else { "" }}")
    for (from, to) in steps.filter(step => step == only or not is_for_one) {
      for name in names.filter(name => name != from and name != to) {
        is_on_the_way = is_reached(steps, [from], name) and is_reached(steps, [name], to)
        if named == name or (named == "*" and not is_on_the_way) {
          expected[(from, to, name)] = max(expected.get((from, to, name)) else 0, bits)
        }
      }
    }
  }

  rng.shuffle(edit lines)
  parsed = problem_from(lines.map(line => any_layout(line, edit rng)).join(""))
  var found = Map<(Text, Text, Text), Int>()
  for step in parsed.guarded {
    for state, bits in step.bits {
      key: (Text, Text, Text) = (parsed.name(step.from), parsed.name(step.to), parsed.name(state))
      expect not found.has(key)
      if bits > 0 { found[key] = bits }
    }
  }

  expect found == expected
}

test "a name outranks `*`, in any order and however often a line is repeated" (seed: u64) {
  var rng = random.new(seed), names: List<Text> = ["A", "a", "AB", "tolerate"]
  width = rng.between(1, 64)
  var lines = names.map(name => "state {name}") + ["width {width}"], given = Map<Text, Int>()
  for name in names + ["*"] {
    bits = rng.between(0, (width - 1) / 2)
    for _ in 0..rng.below(3) {
      lines.push("tolerate {name} {bits}")
      given[name] = bits
    }
  }

  rng.shuffle(edit lines)
  for state in problem_from(lines.map(line => any_layout(line, edit rng)).join("")).states {
    expected = if given.has(state.name) { given.get(state.name) } else { given.get("*") }
    expect state.given_tolerance.map(bits => Int(bits)) == expected
  }
}

test "a file from Windows reads the same" {
  expect input_from("\u{feff}" + sample.replace("\n", "\r\n")) == input_from(sample)
}

test "a value reads back in each notation" (value: u64) {
  expect number_from("{value}") == value
  expect number_from(word.hex(value, 64)) == value
  expect number_from("0b{value.to_radix(2)}") == value
}

expect number_from("0xFFFF_FFFF_FFFF_FFFF") == u64.max_value()
expect number_from(each("", "0x", "-1", "010", "0b2", "12a", "0x1_0000_0000_0000_0000")) is none

fn mistake_in(text: Str) -> Text {
  _ = problem_from(text) catch mistake { return mistake.text() }
  "none"
}

table Faulty | line: Str         | message: Str {
  keyword    | "State C"         | "expected width, state, apart, clear, guard or tolerate, but found State"
  two_widths | "width 8"         | "the width is given twice"
  twice      | "state A"         | "A is listed twice"
  name       | "state 2B"        | "a name has to be a C identifier, and 2B isn't"
  no_spaces  | "state C=1"       | "a name has to be a C identifier, and C=1 isn't"
  no_value   | "state C ="       | "expected `state NAME` or `state NAME = VALUE`"
  wide_value | "state C = 256"   | "expected a value of 8 bits, written like 0x1F, 0b101 or 31, but found 256"
  no_gap     | "apart A B"       | "expected `apart NAME NAME BITS`"
  zero_gap   | "apart A B 0"     | "expected a number of bits from 1 to 8, but found 0"
  wide_gap   | "apart A B 9"     | "expected a number of bits from 1 to 8, but found 9"
  same_pair  | "apart A A 2"     | "A can't be apart from itself"
  unknown    | "apart A C 2"     | "no state is named C"
  backward   | "clear A <- B"    | "expected `clear NAME -> NAME`, which may go on with `-> NAME`"
  unfinished | "clear A -> B ->" | "expected `clear NAME -> NAME`, which may go on with `-> NAME`"
  to_itself  | "clear A -> A"    | "A can't be cleared to itself"
  to_all     | "clear A -> *"    | "no state is named *"
}

test "a mistake is reported with its line" {
  faulty = each(Faulty.all)
  expect mistake_in("width 8\nstate A\nstate B\n{faulty.line}") == "line 4: {faulty.message}"
}

const guard_usage = "expected `guard NAME BITS`, which may go on with `during NAME -> NAME`"

table FaultyGuard | line: Str                      | message: Str {
  no_bits         | "guard C"                      | guard_usage
  zero            | "guard C 0"                    | "expected a number of bits from 1 to 8, but found 0"
  wide            | "guard * 9"                    | "expected a number of bits from 1 to 8, but found 9"
  unknown         | "guard D 2"                    | "no state is named D"
  unknown_end     | "guard C 2 during A -> D"      | "no state is named D"
  any_end         | "guard C 2 during * -> B"      | "no state is named *"
  no_step         | "guard C 2 during"             | guard_usage
  misspelled      | "guard C 2 while A -> B"       | guard_usage
  two_steps       | "guard * 2 during A -> B -> C" | guard_usage
  shortcut        | "guard * 2 during A -> C"      | "A -> C isn't a step of any `clear` line"
  backward        | "guard C 2 during B -> A"      | "B -> A isn't a step of any `clear` line"
  own_start       | "guard A 2 during A -> B"      | "A can't be guarded during A -> B, which it's an end of"
  own_end         | "guard B 2 during A -> B"      | "B can't be guarded during A -> B, which it's an end of"
}

test "a faulty guard is reported with its line" {
  faulty = each(FaultyGuard.all)
  expect mistake_in("width 8\n{faulty.line}\nstate A\nstate B\nstate C\nclear A -> B -> C")
    == "line 2: {faulty.message}"
}

table FaultyTolerance | line: Str                         | message: Str {
  no_name             | "tolerate"                        | "expected `tolerate NAME BITS`"
  no_bits             | "tolerate B"                      | "expected `tolerate NAME BITS`"
  extra               | "tolerate B 1 bit"                | "expected `tolerate NAME BITS`"
  unknown             | "tolerate C 1"                    | "no state is named C"
  negative            | "tolerate B -1"                   | "expected a number of bits from 0 to 3, but found -1"
  huge                | "tolerate B 18446744073709551617" | "expected a number of bits from 0 to 3, but found 18446744073709551617"
  other_for_name      | "tolerate A 2"                    | "A is already said to tolerate 1 bit"
  other_for_all       | "tolerate * 1"                    | "* is already said to tolerate 0 bits"
}

test "a faulty tolerance is reported with its line" {
  faulty = each(FaultyTolerance.all)
  expect mistake_in("tolerate A 1\ntolerate * 0\n{faulty.line}\nstate A\nstate B\nwidth 8")
    == "line 3: {faulty.message}"
}

test "a tolerance is less than half of the width" {
  (width, most) = each((1, 0), (2, 0), (3, 1), (15, 7), (16, 7), (64, 31))
  expect mistake_in("width {width}\nstate A\ntolerate A {most}") == "none"
  expect mistake_in("width {width}\nstate A\ntolerate * {most + 1}")
    == "line 3: expected a number of bits from 0 to {most}, but found {most + 1}"
}

test "a stray CR can't hide a requirement in a comment" {
  expect mistake_in("width 8\nstate A\nstate B # shipped\rapart A B 6\n")
    == "line 3: a comment ends in CR alone, and not LF or CR LF"
  expect mistake_in("width 8 # converted twice\r\r\nstate A # last\r") == "none"
}

test "nor can any other line break" {
  (separator, name) = each(
    ("\u{2028}", "U+2028"),
    ("\u{2029}", "U+2029"),
    ("\u{85}", "U+0085"),
    ("\u{b}", "a vertical tab"),
    ("\u{c}", "a form feed"),
  )
  expect mistake_in("width 8\nstate A # old{separator}state B")
    == "line 2: a comment ends in {name}, and not LF or CR LF"
  expect mistake_in("width 8 # first{separator} \r\nstate A # last{separator}") == "none"
}

// Unicode says that a new line has to begin after each of these, as it does after LF.
const other_breaks: List<Text> = ["\r", "\u{b}", "\u{c}", "\u{85}", "\u{2028}", "\u{2029}"]

test "a comment is refused just if an editor would show text on a line after it" (seed: u64) {
  var rng = random.new(seed), comment = "", shown = ""
  for _ in 0..rng.below(6) {
    pieces: List<Text> = if rng.chance(0.4) {
      other_breaks
    } else {
      [" ", "\t", "#", "Å…", "state B"]
    }

    piece = pieces[rng.below(pieces.size)]
    comment.add(piece)
    shown.add(if other_breaks.has(piece) { "\n" } else { piece })
  }

  text = "width 8\n{each("", "state C ")}#{comment}{each("\n", "\r\n")}state A"
  if (shown.cut('\n').1 else "").is_blank() {
    expect input_from(text) == input_from(text.replace("#{comment}", ""))
  } else {
    expect mistake_in(text).starts_with("line 2: a comment ends in ")
  }
}

test "every other character may be in a comment" {
  var comment = ""
  for code in 0..0x11_0000 {
    if Char.of(u32(code)) is some(c) and c != '\n' and not other_breaks.has("{c}") {
      comment.push_char(c)
    }
  }

  expect input_from("width 8\nstate A # {comment} state B") == input_from("width 8\nstate A")
}

expect mistake_in("state A") == "a line such as `width 32` is missing"
expect mistake_in("width 8") == "no state is listed"
expect mistake_in("width 65") == "line 1: expected a number of bits from 1 to 64, but found 65"

test "damaged input is read or refused, and never panics" (position: u16, byte: u8?) {
  var input = copy sample.bytes
  index = Int(position) % input.size
  if byte is some(new) { input[index] = new } else { input.truncate(index) }
  _ = mistake_in(input.utf8_lossy())
}
