// Small views that show a point or its status, the same way on every screen.
import icons { Icon }
import ../../../share/argument { Status }
import ../../../share/debate { Debate, ShownState }
import ../../../share/point { Point, proposal_number }
import ../../../share/typed { isolated }
import ./phrases { names_of, title_of }

// Each status has its own shape, so that nothing depends on telling colors apart.
pub view StatusIcon(status: Status) {
  match status {
    :standing => <Icon name={icons.shield_check}/>
    :defeated => <Icon name={icons.circle_x}/>
    :undecided => <Icon name={icons.circle_dashed}/>
    :withdrawn => <Icon name={icons.undo_2}/>
  }
}

pub view StatusBadge(status: Status) {
  <span class="badge label is-{status.name}"><StatusIcon status={status}/>{status.title}</span>
}

pub view ReplyBadge(state: ShownState) {
  <span class="badge reply-state is-{state.name}">{state.title}</span>
}

// A card's badges, which give its point's label, and for a defeated objection how it's been left.
pub view Badges(debate: Debate, number: Int) {
  <StatusBadge status={debate.argument.statuses[number]}/>
  if debate.reply_state(number) is some(state) { <ReplyBadge state={state}/> }
}

// Longer text that someone has typed, if there is any. In a paragraph of its own, it can't reorder
// anyone else's.
pub view Paragraph(text: Str) {
  if not text.is_blank() { <p class="prose">{text}</p> }
}

// What the author of a defeated objection has said, if anything.
pub view ReplyNote(point: Point, state: ShownState) {
  match point.reply {
    some(:contested(reason)) => <p class="reply">
      "{point.author.shown_name()} contests this: “{isolated(reason)}”"
    </p>
    some(:accepted(rebuttals)) if state is :settled => <p class="reply">
      "{point.author.shown_name()} accepted {names_of(rebuttals)}."
    </p>
    some(:accepted(rebuttals)) => <p class="reply">
      "{point.author.shown_name()}'s acceptance of {names_of(rebuttals)} has lapsed."
    </p>
    none => {}
  }
}

// A point in one line, which leads to it in the diagram.
pub view PointLink(debate: Debate, number: Int) {
  live status = debate.argument.statuses[number]

  <a class="point-link is-{@status.name}" href="/debates/{debate.id}?point={number}">
    <span class="mark" role="img" aria-label={@status.title}><StatusIcon status={@status}/></span>
    <PointWords point={debate.argument.points[number]}/>
  </a>
}

// The number and the author come first, in a box that starts further left than typed words can.
pub view PointWords(point: Point) {
  <span class="words">
    <span class="signature">
      <b>{title_of(point.number)}</b>
      if point.number != proposal_number { " {point.author.shown_name()}" }
    </span>
    <span>" {point.shown_headline()}"</span>
  </span>
}

pub view PointLinks(debate: Debate, numbers: [Int], ...ul) {
  <ul class="links" ...>
    for number in numbers key number { <li><PointLink debate={debate} number={number}/></li> }
  </ul>
}
