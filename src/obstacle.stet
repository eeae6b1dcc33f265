// The reasons why no assignment can exist. Running out of time isn't one of them.
import ./problem { Problem }
import ./word

pub type Obstacle =
  | cycle(first: Int, second: Int)
  | long_chain(from: Int, to: Int, bits: Int)
  | shipped_too_close(first: Int, second: Int, bits: Int, gap: Int)
  | shipped_needs_set(from: Int, to: Int, bits: u64)
  | guarded_on_the_way(state: Int, from: Int, to: Int)
  | shipped_breaks_guard(state: Int, from: Int, to: Int, bits: Int, required: Int)
  | wide_pair(first: Int, second: Int, bits: Int)
  | wide_guard(state: Int, from: Int, to: Int, bits: Int)
  | shipped_near_blank(state: Int, value: u64, bits: Int, required: Int)
  | too_many_states(gap: Int)
  | crowded(group: List<Int>)
  | stranded(state: Int)
  | every_choice_failed

pub fn Obstacle.explain(self, asked: Problem) -> Text {
  is_about_room =
    self is not :cycle(_, _) | :shipped_needs_set(_, _, _) | :guarded_on_the_way(_, _, _)
  if is_about_room
      and asked.states.any(state => state.given_tolerance is some(flips) and flips > 0) {
    return "{@reason(asked)} (allowing for the `tolerate` lines)"
  }

  @reason(asked)
}

fn Obstacle.reason(self, asked: Problem) -> Text {
  match self {
    :cycle(first, second) =>
      "{asked.name(first)} and {asked.name(second)} would each have to be cleared to the other"
    :long_chain(from, to, bits) => "going from {asked.name(from)} to {asked.name(to)} has to clear {bits} bits, and the word has {asked.width}"
    :shipped_too_close(first, second, bits, gap) => "{asked.name(first)} and {asked.name(second)} shipped {word.bits_text(bits)} apart, and need {gap}"
    :shipped_needs_set(from, to, bits) => "{asked.name(from)} and {asked.name(to)} have shipped, and going from one to the other sets {word.hex(bits, asked.width)}"
    :guarded_on_the_way(state, from, to) => "{asked.name(state)} is on the way, so an interrupted {asked.transition_name(from, to)} can always leave its exact value"
    :shipped_breaks_guard(state, from, to, bits, required) => "{asked.name(state)} and both ends of {asked.transition_name(from, to)} have shipped, and an interruption can leave a value {word.bits_text(bits)} from it, where the guard needs {required}"
    :wide_pair(first, second, bits) => "{asked.name(first)} and {asked.name(second)} have to be {bits} bits apart, and the word has {asked.width}"
    :wide_guard(state, from, to, bits) => "{asked.name(state)} has to be {bits} bits from an interrupted {asked.transition_name(from, to)}, and the word has {asked.width}"
    :shipped_near_blank(state, value, bits, required) => "{asked.name(state)} shipped {word.bits_text(bits)} from the {word.hex(value, asked.width)} of blank memory, and needs {required}"
    :too_many_states(gap) =>
      "the word has no room for {asked.size()} states that are {word.bits_text(gap)} apart"
    :crowded(group) => "the word is too narrow for all the distances among {group.map(state => asked.name(state)).join(", ")}"
    :stranded(state) => "the shipped values leave no value for {asked.name(state)}"
    :every_choice_failed => "the search ran to its end, and ruled out every choice"
  }
}
