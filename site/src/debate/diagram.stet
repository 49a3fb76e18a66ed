// The argument as a picture. drawing.stet decides where everything goes.
import icons { Icon }
import extra/zoomable { Zoomable }
import ../../../share/argument { Argument, Status }
import ../../../share/debate { ShownState }
import ../../../share/point { name_of, proposal_number }
import ./drawing { Arrow, Spot, card_height, card_width }
import ./parts { ReplyBadge, StatusIcon }
import ./phrases { title_of }

// The picture is scaled to its frame, so a small argument is padded to keep its cards their size.
const least_width = 780

// `reply_states` has an entry for every point, under its number.
pub view Diagram(argument: Argument, reply_states: [ShownState?], selected: Int, on.select: Int) {
  var narrowed_to: Int? = none

  // A replay may have gone back to before that point was posted.
  live focus = if @narrowed_to is some(it) and it < argument.points.size { some(it) } else { none }
  live shown = if @focus is some(number) {
    drawing.with_attackers(argument, number)
  } else {
    argument.points.map(point => point.number)
  }

  live picture = drawing.draw_only(argument.points, @shown)
  live width = max(@picture.width, least_width)

  // A long, flat argument still needs a frame that's tall enough to zoom in on it.
  live height = max(@picture.height, @width * 2 / 5)

  <figure class="diagram">
    <div class="row narrowing">
      <span class="muted" role="status">
        if @focus is some(number) { "Showing {name_of(number)} and whatever attacks it" }
      </span>
      // Neither button goes away when it's pressed, so the keyboard keeps its place.
      <button
        class="ghost small"
        aria-disabled={@focus == selected}
        on.click={@narrowed_to = selected}
      >
        <Icon name={icons.focus}/>"Narrow to {name_of(selected)}"
      </button>
      <button class="ghost small" aria-disabled={@focus is none} on.click={@narrowed_to = none}>
        <Icon name={icons.expand}/>"Show all points"
      </button>
    </div>
    <Zoomable key={@focus else -1} label="Diagram of the argument" most={F64(@width) / 240.0}>
      <svg class="picture" viewBox="0 0 {@width} {@height}">
        for arrow in @picture.arrows key (arrow.attacker, arrow.target) {
          <AttackArrow argument={argument} arrow={arrow} selected={selected}/>
        }
        for place, number in @shown key number {
          <Card
            argument={argument}
            number={number}
            corner={@picture.cards[place]}
            reply_state={reply_states[number]}
            is_selected={number == selected}
            on.select={on.select(number)}
          />
        }
      </svg>
    </Zoomable>
    <Legend/>
  </figure>
}

// An arrow has its attacker's color, since that's what decides whether it does any harm.
view AttackArrow(argument: Argument, arrow: Arrow, selected: Int) {
  live is_void = argument.points[arrow.target].is_withdrawn
  live status = if @is_void { Status.withdrawn } else { argument.statuses[arrow.attacker] }
  live verb: Str = if argument.points[arrow.attacker].is_withdrawn {
    "used to attack"
  } else {
    "attacks"
  }

  <g
    class="arrow is-{@status.name}"
    class.selected={selected == arrow.attacker or selected == arrow.target}
    role="img"
    aria-label="#{arrow.attacker} {@verb} {name_of(arrow.target)}"
  >
    <path class="line" d={arrow.line()}/>
    <path class="head" d={arrow.head()}/>
  </g>
}

pub fn node_id(number: Int) -> HtmlName { "node-{number}" }

view Card(
  argument: Argument,
  number: Int,
  corner: Spot,
  reply_state: ShownState?,
  is_selected: Bool,
  on.select,
) {
  live point = argument.points[number]
  live status = argument.statuses[number]
  live state_in_words = reply_state.map(it => ", {it.title}") else ""

  <foreignObject x={corner.x} y={corner.y} width={card_width} height={card_height}>
    <button
      id={node_id(number)}
      class="plain node is-{@status.name}"
      aria-label="{title_of(number)}, {@status.name}{@state_in_words}: {@point.shown_headline()}"
      aria-pressed={is_selected}
      data-tip={@point.shown_headline()}
      on.click={on.select()}
    >
      <span class="byline">
        <span class="mark"><StatusIcon status={@status}/></span>
        <b>{title_of(number)}</b>
        if number != proposal_number { <span>{@point.author.shown_name()}</span> }
      </span>
      <span class="headline">{@point.shown_headline()}</span>
      if reply_state is some(state) { <ReplyBadge state={state}/> }
    </button>
  </foreignObject>
}

view Legend() {
  <figcaption>
    for status in Status.all key status {
      <span class="is-{status.name}">
        <span class="mark"><StatusIcon status={status}/></span>{status.title}
      </span>
    }
    <p class="wide-only">
      "An arrow runs from a point to what it attacks. A point stands when all its attackers are defeated, and falls when any of them stands. Otherwise it's undecided."
    </p>
  </figcaption>
}
