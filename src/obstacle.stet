// The reasons why no assignment can exist. Running out of time isn't one of them.
import ./problem { Problem }

pub type Obstacle =
  | cycle(first: Int, second: Int)
  | long_chain(from: Int, to: Int, bits: Int)
  | every_choice_failed

pub fn Obstacle.explain(self, asked: Problem) -> Text {
  match self {
    :cycle(first, second) =>
      "{asked.name(first)} and {asked.name(second)} would each have to be cleared to the other"
    :long_chain(from, to, bits) => "going from {asked.name(from)} to {asked.name(to)} has to clear {bits} bits, and the word has {asked.width}"
    :every_choice_failed => "the search ran to its end, and ruled out every choice"
  }
}
