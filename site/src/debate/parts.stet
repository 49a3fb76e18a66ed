// Small pieces that show a point or its status, the same way on every screen.
import icons { Icon }
import text_search
import ../../../share/argument { Status }
import ../../../share/debate { Debate, ShownState }
import ../../../share/history { Move }
import ../../../share/point { Point, name_of, proposal_number }
import ../../../share/typed { isolated }

// Each status has its own shape, so that nothing depends on telling colors apart.
pub view StatusIcon(status: Status) {
  match status {
    :standing => <Icon name={icons.shield_check}/>
    :defeated => <Icon name={icons.circle_x}/>
    :undecided => <Icon name={icons.circle_dashed}/>
    :withdrawn => <Icon name={icons.undo_2}/>
  }
}

pub view StatusBadge(status: Status) {
  <span class="badge label is-{status.name}"><StatusIcon status={status}/>{status.title}</span>
}

pub view ReplyBadge(state: ShownState) {
  <span class="badge reply-state is-{state.name}">{state.title}</span>
}

// What the author of a defeated objection has said, if anything.
pub view ReplyNote(point: Point, state: ShownState) {
  match point.reply {
    some(:contested(reason)) => <p class="reply">
      "{point.author.shown_name()} contests this: “{isolated(reason)}”"
    </p>
    some(:accepted(rebuttals)) if state is :settled => <p class="reply">
      "{point.author.shown_name()} accepted {names_of(rebuttals)}."
    </p>
    some(:accepted(rebuttals)) => <p class="reply">
      "{point.author.shown_name()}'s acceptance of {names_of(rebuttals)} has lapsed."
    </p>
    none => {}
  }
}

// A point in one line, which leads to it in the diagram.
pub view PointLink(debate: Debate, number: Int) {
  live status = debate.argument.statuses[number]

  <a class="point-link is-{@status.name}" href="/debates/{debate.id}?point={number}">
    <span class="mark" role="img" aria-label={@status.title}><StatusIcon status={@status}/></span>
    <PointWords point={debate.argument.points[number]}/>
  </a>
}

// The number and the author come first, in a box that starts further left than typed words can.
pub view PointWords(point: Point) {
  <span class="words">
    <span class="signature">
      <b>{title_of(point.number)}</b>
      if point.number != proposal_number { " {point.author.shown_name()}" }
    </span>
    <span>" {point.shown_headline()}"</span>
  </span>
}

pub view PointLinks(debate: Debate, numbers: [Int], ...ul) {
  <ul class="links" ...>
    for number in numbers key number { <li><PointLink debate={debate} number={number}/></li> }
  </ul>
}

// What to call a point at the start of a line.
pub fn title_of(number: Int) -> Text {
  if number == proposal_number { "The proposal" } else { name_of(number) }
}

// Gives a list such as "#2, #5 and #9".
pub fn names_of(numbers: [Int]) -> Text { in_words(numbers.map(name_of)) }

pub fn in_words(names: [Text]) -> Text {
  if names.size < 2 { return names.join("") }
  "{names[..names.size - 1].join(", ")} and {names[names.size - 1]}"
}

// A move in a few words.
pub fn describe(debate: Debate, move: Move) -> Text {
  (author, point) = (debate.argument.points[move.number].author.shown_name(), name_of(move.number))
  match move.action {
    :posted(targets) if targets.is_empty() => "{author} posted {point}"
    :posted(targets) => "{author} posted {point} against {names_of(targets)}"
    :attacked(target) => "{author} turned {point} on {name_of(target)}"
    :dropped(target) => "{author} stopped {point} attacking {name_of(target)}"
    :withdrew => "{author} withdrew {point}"
    :replied(:accepted(rebuttals)) => "{author} accepted {names_of(rebuttals)} against {point}"
    :replied(:contested(reason)) =>
      "{author} contested the rebuttals of {point} (“{isolated(reason)}”)"
  }
}

// Whether a search finds this point.
pub fn matches(point: Point, search: Str) -> Bool {
  text =
    "{title_of(point.number)} {point.author.name} {point.wording.headline} {point.wording.detail}"
  text_search.contains(text, search.trim())
}
