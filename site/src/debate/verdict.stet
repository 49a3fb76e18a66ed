// How the proposal is faring, at the top of a debate.
import ../../../share/agenda { Agenda }
import ../../../share/argument { Status }
import ../../../share/debate { Debate }
import ../../../share/point { proposal_number }
import ../../../share/tally { Tally }
import ./parts { StatusIcon }

pub view Verdict(debate: Debate, agenda: Agenda) {
  live tally = Tally(debate.argument)

  <div class="verdict is-{@tally.proposal.name}">
    <span class="mark"><StatusIcon status={@tally.proposal}/></span>
    <div role="status">
      <h2>{@tally.headline()}</h2>
      <p>{outlook(@tally.proposal, is_closed: debate.closing is not none)}</p>
      <ReplyCounts debate={debate} agenda={agenda}/>
    </div>
    <figure>
      <figcaption>"All points, not just objections"</figcaption>
      <dl>
        for status in [Status.standing, Status.undecided, Status.defeated] key status {
          <div class="is-{status.name}">
            <dt>{status.title}</dt>
            <dd>"{debate.argument.all_that_are(status).size}"</dd>
          </div>
        }
      </dl>
    </figure>
  </div>
}

view ReplyCounts(debate: Debate, agenda: Agenda) {
  live objections = debate.argument.attackers[proposal_number]
  live contested = agenda.contested.size.with_noun("objection", "objections")

  if @objections.any(number => debate.reply_state(number) is not none) {
    <div class="reply-counts">
      "{@contested} contested, and {agenda.awaiting.size} {debate.state_without_reply().phrase}."
    </div>
  }
}

table outlook(proposal: Status, is_closed: Bool = false) -> Str {
  :standing | false => "As things are, the proposal stands."
  :defeated | false => "As things are, the proposal is defeated."
  _         | false => "As things are, the proposal is undecided."
  :standing | true  => "The proposal goes to the meeting standing."
  :defeated | true  => "The proposal goes to the meeting defeated."
  _         | true  => "The proposal goes to the meeting undecided."
}
