// A point in full, with the reason for its label.
import widgets/relative_time { RelativeTime }
import ../../../share/argument { Argument }
import ../../../share/debate { Debate }
import ./parts { PointLink, PointLinks, ReplyBadge, ReplyNote, StatusBadge, names_of, title_of }
import ./point_actions { DropAttackButton, PointActions }

pub view PointCard(debate: Debate, number: Int) {
  live point = debate.argument.points[number]
  live status = debate.argument.statuses[number]
  live attackers = debate.argument.attackers[number]
  live reply_state = debate.reply_state(number)

  <article class="card point is-{@status.name}" id="point-{number}" aria-label={title_of(number)}>
    <header>
      <b>{title_of(number)}</b>
      <span class="muted">
        "{@point.author.shown_name()}, "<RelativeTime at={@point.posted_at} is_past={true}/>
      </span>
      <StatusBadge status={@status}/>
      if @reply_state is some(state) { <ReplyBadge state={state}/> }
    </header>
    <h3 id="headline-{number}">{@point.shown_headline()}</h3>
    if not @point.wording.detail.is_blank() { <p class="prose">{@point.wording.detail}</p> }
    <p class="reason">{reason_for(debate.argument, number)}</p>
    if @reply_state is some(state) { <ReplyNote point={@point} state={state}/> }
    if not @point.targets.is_empty() {
      <h4>
        if @point.is_withdrawn { "Used to attack" } else { "Attacks" }
      </h4>
      <ul class="links targets">
        for target in @point.targets key target {
          <li>
            <PointLink debate={debate} number={target}/>
            if debate.may_change(number) {
              <DropAttackButton debate={debate} number={number} target={target}/>
            }
          </li>
        }
      </ul>
    }
    if not @attackers.is_empty() {
      <h4>"Attacked by"</h4>
      <PointLinks class="attackers" debate={debate} numbers={@attackers}/>
    }
    <PointActions debate={debate} number={number}/>
  </article>
}

fn reason_for(argument: Argument, number: Int) -> Text {
  match argument.statuses[number] {
    :standing if argument.attackers[number].is_empty() => "It stands, since nothing attacks it."
    :standing => "It stands, since everything that attacks it is defeated."
    :defeated => "It falls to {names_of(argument.attackers_that_are(:standing, number))}."
    :undecided => "It hangs on {names_of(argument.attackers_that_are(:undecided, number))}."
    :withdrawn => "Its author withdrew it, so it no longer counts."
  }
}
