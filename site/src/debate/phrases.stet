// Puts points, people and moves into words, the same way on every screen.
import ../../../share/debate { Debate }
import ../../../share/history { Move }
import ../../../share/point { name_of, proposal_number }
import ../../../share/typed { isolated }

// What to call a point at the start of a line.
pub fn title_of(number: Int) -> Text {
  if number == proposal_number { "The proposal" } else { name_of(number) }
}

// Gives a list such as "#2, #5 and #9".
pub fn names_of(numbers: [Int]) -> Text { in_words(numbers.map(name_of)) }

pub fn in_words(names: [Text]) -> Text {
  if names.size < 2 { return names.join("") }
  "{names[..names.size - 1].join(", ")} and {names[names.size - 1]}"
}

// A move in a few words.
pub fn describe(debate: Debate, move: Move) -> Text {
  (author, point) = (debate.argument.points[move.number].author.shown_name(), name_of(move.number))
  match move.action {
    :posted(targets) if targets.is_empty() => "{author} posted {point}"
    :posted(targets) => "{author} posted {point} against {names_of(targets)}"
    :attacked(target) => "{author} turned {point} on {name_of(target)}"
    :dropped(target) => "{author} stopped {point} attacking {name_of(target)}"
    :withdrew => "{author} withdrew {point}"
    :replied(:accepted(rebuttals)) => "{author} accepted {names_of(rebuttals)} against {point}"
    :replied(:contested(reason)) =>
      "{author} contested the rebuttals of {point} (“{isolated(reason)}”)"
  }
}
