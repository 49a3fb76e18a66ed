// A point in full, with the reason for its label.
import widgets/relative_time { RelativeTime }
import ../../../share/argument { Argument }
import ../../../share/debate { Debate }
import ./parts { Badges, Paragraph, PointLink, PointLinks, ReplyNote }
import ./phrases { names_of, title_of }
import ./point_actions { DropAttackButton, PointActions }

pub view PointCard(debate: Debate, number: Int) {
  live point = debate.argument.points[number]
  live status = debate.argument.statuses[number]
  live attackers = debate.argument.attackers[number]

  <article class="card point is-{@status.name}" id="point-{number}" aria-label={title_of(number)}>
    <header>
      <b>{title_of(number)}</b>
      <span class="muted">
        "{@point.author.shown_name()}, "<RelativeTime at={@point.posted_at} is_past={true}/>
      </span>
      <Badges debate={debate} number={number}/>
    </header>
    <h3 id={headline_id(number)}>{@point.shown_headline()}</h3>
    <Paragraph text={@point.wording.detail}/>
    <p class="reason">{reason_for(debate.argument, number)}</p>
    if debate.reply_state(number) is some(state) { <ReplyNote point={@point} state={state}/> }
    if not @point.targets.is_empty() {
      <h4>
        if @point.is_withdrawn { "Used to attack" } else { "Attacks" }
      </h4>
      <ul class="links targets">
        for target in @point.targets key target {
          <li>
            <PointLink debate={debate} number={target}/>
            if debate.may_change(number) {
              <DropAttackButton debate={debate} number={number} target={target}/>
            }
          </li>
        }
      </ul>
    }
    if not @attackers.is_empty() {
      <h4>"Attacked by"</h4>
      <PointLinks class="attackers" debate={debate} numbers={@attackers}/>
    }
    <PointActions debate={debate} number={number}/>
  </article>
}

pub fn headline_id(number: Int) -> HtmlName { "headline-{number}" }

fn reason_for(argument: Argument, number: Int) -> Text {
  match argument.statuses[number] {
    :standing if argument.attackers[number].is_empty() => "It stands, since nothing attacks it."
    :standing => "It stands, since everything that attacks it is defeated."
    :defeated => "It falls to {names_of(argument.attackers_that_are(:standing, number))}."
    :undecided => "It hangs on {names_of(argument.attackers_that_are(:undecided, number))}."
    :withdrawn => "Its author withdrew it, so it no longer counts."
  }
}
