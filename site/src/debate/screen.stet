// One debate. Everything on it is drawn from a single query, so its parts always agree.
import icons { Icon }
import locale
import ../../../share/argument { Status }
import ../../../share/debate { Debate }
import ../../../share/point { proposal_number }
import ../../../share/tally { Tally }
import ../../../src/debates
import ../layout { Shell }
import ./composer
import ./parts { StatusIcon }
import ./point_list { PointList }

view DebateScreen(id: Text) at "/debates/{id}" in Shell {
  live debate = await Server.debates.get(id)

  <title>{@debate.proposal.title}</title>
  <main class="flow debate">
    <header>
      <hgroup>
        <h1>{@debate.proposal.title}</h1>
        <p>"{@debate.proposal.borrower} · Meeting on {locale.date(@debate.meeting)}"</p>
      </hgroup>
      if @debate.may_post {
        <button class="primary" on.click={composer.start(id, [proposal_number])}>
          <Icon name={icons.plus}/>"Raise an objection"
        </button>
      }
    </header>
    <Verdict debate={@debate}/>
    <PointList debate={@debate}/>
    <composer.Composer debate={@debate}/>
  </main>
}

view Verdict(debate: Debate) {
  live tally = Tally(debate.argument)

  <div class="verdict is-{@tally.proposal.name}">
    <span class="mark"><StatusIcon status={@tally.proposal}/></span>
    <div role="status">
      <h2>{@tally.headline()}</h2>
      <p>{outlook(@tally.proposal, is_closed: debate.closing is not none)}</p>
    </div>
    <dl aria-label="All points">
      for status in [Status.standing, Status.undecided, Status.defeated] key status {
        <div class="is-{status.name}">
          <dt>{status.title}</dt>
          <dd>"{debate.argument.all_that_are(status).size}"</dd>
        </div>
      }
    </dl>
  </div>
}

table outlook(proposal: Status, is_closed: Bool = false) -> Str {
  :standing | false => "As things are, the proposal stands."
  :defeated | false => "As things are, the proposal is defeated."
  _         | false => "As things are, the proposal is undecided."
  :standing | true  => "The proposal goes to the meeting standing."
  :defeated | true  => "The proposal goes to the meeting defeated."
  _         | true  => "The proposal goes to the meeting undecided."
}
