// Reads a printed report as someone who writes firmware from it would, and checks that it's safe.
import /src/plain
import /src/problem { Problem }

pub fn printed_values(asked: Problem, output: Str) -> List<u64> {
  var values = List<u64>()
  for line in output.lines() {
    ["state", name, "=", hex, ..] = line.words().list() else continue
    expect name == asked.name(values.size)
    values.push(hex_value(hex))
  }

  values
}

fn hex_value(text: Str) -> u64 {
  var value: u64 = 0
  for digit in (text.strip_prefix("0x") else panic("no 0x")).bytes {
    value = 16 * value + u64(digit.to_digit(16) else panic("not hexadecimal"))
  }

  value
}

// One line of the "Damaged values" table.
pub data ReadingRule { flips: Int, value: u64, name: Text }

pub fn printed_rules(output: Str) -> List<ReadingRule> {
  table = output.cut_text("\nDamaged values\n").1 else panic("the table is missing")
  var rules = List<ReadingRule>()
  for line in table.lines() {
    (flips, hex, name) = match line.words().list() {
      ["exactly", hex, "read", "as", name] => (0, hex, name)
      ["within", count, "bit" | "bits", "of", hex, "read", "as", name] =>
        (count.to_int() else panic("not a number"), hex, name)
      ["anything", "else", "reject"] => return rules
      else => panic("not a line of the table")
    }

    rules.push(ReadingRule { flips, value: hex_value(hex), name })
  }

  panic("the table doesn't say to reject other values")
}

// Checks the "Damaged values" table from the printed text alone. A rule's nearest value to anything
// else is its `flips` closer than its own value is, so this covers every damaged value.
pub fn expect_safe_table(asked: Problem, output: Str) {
  rules = printed_rules(output)
  expect rules.map(rule => rule.value) == printed_values(asked, output)
  expect rules.map(rule => rule.name) == asked.states.map(state => state.name)
  for seen, rule in rules {
    expect 0 <= 2 * rule.flips < asked.width
    expect_gaps_kept(asked, rules, seen)
    expect_guards_kept(asked, rules, seen)
    expect_margin_kept(asked, rule, seen)
    expect_blank_cautions(asked, rule, seen, output)
    if asked.states[seen].given_tolerance is some(flips) {
      expect rule.flips == flips
    } else {
      expect is_widest(asked, rules, seen)
    }
  }
}

// No value is read as two states, and every other state needs its gap to be read as this one.
fn expect_gaps_kept(asked: Problem, rules: [ReadingRule], seen: Int) {
  rule = rules[seen]
  for stored, other in rules {
    if stored == seen { continue }
    bits = plain.flips(rule.value, other.value)
    expect bits > rule.flips + other.flips
    expect bits - rule.flips >= asked.gap(stored, seen)
  }
}

fn expect_guards_kept(asked: Problem, rules: [ReadingRule], seen: Int) {
  for spare in guard_bits_to_spare(asked, rules, seen) { expect spare >= 0 }
}

// Returns what each of the state's guards has left, once its rule has corrected all that it can.
fn guard_bits_to_spare(asked: Problem, rules: [ReadingRule], seen: Int) -> List<Int> {
  asked.guarded.filter(step => step.bits[seen] > 0).map(step => {
    bits = plain.clearance(rules[seen].value, rules[step.from].value, rules[step.to].value)
    bits - rules[seen].flips - step.bits[seen]
  })
}

// Only a given tolerance may reach into the margin, and none may reach blank memory.
fn expect_margin_kept(asked: Problem, rule: ReadingRule, seen: Int) {
  is_given = asked.states[seen].given_tolerance is not none
  for blank in other_blanks(asked, rule) {
    bits = plain.flips(rule.value, blank)
    expect rule.flips <= if is_given { bits - 1 } else { max(bits - plain.margin(asked, seen), 0) }
  }
}

// A caution gives the exact number just if a blank value needs fewer flips than the margin.
fn expect_blank_cautions(asked: Problem, rule: ReadingRule, seen: Int, output: Str) {
  is_corrected = asked.states[seen].given_tolerance is some(count) and count > 0
  danger = if is_corrected { "being read as {rule.name}" } else { rule.name }
  for blank in other_blanks(asked, rule) {
    hex = blank.hex(asked.width.ceil_div(4)).upper_ascii()
    flips = plain.flips(rule.value, blank) - rule.flips
    caution = "holds 0x{hex}, which is only {flips.with_noun("bit")} from {danger}\n"
    expect output.contains(caution) == (flips < plain.margin(asked, seen))
  }
}

// Says whether anything stops the state from tolerating one more flip.
fn is_widest(asked: Problem, rules: [ReadingRule], seen: Int) -> Bool {
  rule = rules[seen]
  for stored, other in rules {
    if stored == seen { continue }
    bits = plain.flips(rule.value, other.value)
    if bits - rule.flips == asked.gap(stored, seen) { return true }
    if bits <= 2 * (rule.flips + 1) or bits == rule.flips + other.flips + 1 { return true }
  }

  for blank in other_blanks(asked, rule) {
    if plain.flips(rule.value, blank) - rule.flips <= plain.margin(asked, seen) { return true }
  }

  guard_bits_to_spare(asked, rules, seen).has(0) or 2 * (rule.flips + 1) >= asked.width
}

fn other_blanks(asked: Problem, rule: ReadingRule) -> List<u64> {
  plain.blanks(asked).filter(value => value != rule.value)
}
