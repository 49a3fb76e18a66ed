// Which of the reader's points have fallen and to what, with a way to answer each attacker. It has
// the same for each person whom they stand in for.
import ../../../share/debate { Debate }
import ../../../share/person { Person }
import ../../../share/setbacks { Setback }
import ./parts { Badges, Paragraph, PointLink, PointLinks, ReplyNote }
import ./point_actions { PointActions, RebutButton }

pub view YourPoints(debate: Debate) {
  live own = setbacks.points_by(debate.argument, debate.reader_id)
  live troubled = setbacks.setbacks_of(debate.argument, debate.reader_id)
  live replied_for = setbacks.replied_for(debate.argument, debate.reader_id)
  live standing = @own.filter(number => debate.argument.statuses[number] == :standing)
  live withdrawn = @own.filter(number => debate.argument.statuses[number] == :withdrawn)
  live covered = debate.covered()

  <div class="stack reading">
    if @own.is_empty() {
      <p class="empty">"You haven't posted a point in this debate."</p>
    } else if @troubled.is_empty() and @replied_for.is_empty() {
      <p class="alert success">"None of your points is defeated or undecided."</p>
    } else if @troubled.is_empty() {
      <p class="alert success">
        if @covered.is_empty() {
          "You have nothing left to answer."
        } else {
          "You have nothing of your own left to answer."
        }
      </p>
    } else {
      <section aria-label="Setbacks">
        <h2>
          if debate.may_post { "What you still need to answer" } else { "Left unanswered" }
        </h2>
        for setback in @troubled { <SetbackCard debate={debate} setback={setback}/> }
      </section>
    }
    for person in @covered { <StandingIn debate={debate} person={person}/> }
    if not @replied_for.is_empty() {
      <section class="yours-replied">
        <h2>"Settled or contested"</h2>
        for setback in @replied_for { <SetbackCard debate={debate} setback={setback}/> }
      </section>
    }
    if not @standing.is_empty() {
      <section class="yours-standing">
        <h2>"Standing"</h2>
        <PointLinks debate={debate} numbers={@standing}/>
      </section>
    }
    if not @withdrawn.is_empty() {
      <section class="yours-withdrawn">
        <h2>"Withdrawn"</h2>
        <PointLinks debate={debate} numbers={@withdrawn}/>
      </section>
    }
  </div>
}

view StandingIn(debate: Debate, person: Person) {
  live troubled = setbacks.setbacks_of(debate.argument, person.id)

  <section class="standing-in">
    <h2>"Standing in for {person.shown_name()}"</h2>
    if @troubled.is_empty() {
      <p class="muted">"There's nothing to answer for {person.shown_name()}."</p>
    } else if debate.may_post {
      <p class="muted">
        "You rebut in your own name. Only {person.shown_name()} can accept, contest or withdraw."
      </p>
    }
    for setback in @troubled { <SetbackCard debate={debate} setback={setback}/> }
  </section>
}

view SetbackCard(debate: Debate, setback: Setback) {
  live number = setback.number
  live point = debate.argument.points[@number]
  live is_mine = debate.is_mine(@number)
  live status = debate.argument.statuses[@number]

  <article class="card point is-{@status.name}" id="setback-{@number}">
    <header>
      <b>
        if @is_mine { "Your #{@number}" } else { "{@point.author.shown_name()}'s #{@number}" }
      </b>
      <Badges debate={debate} number={@number}/>
    </header>
    <h3>{@point.shown_headline()}</h3>
    <Blockers debate={debate} title="Fell to" numbers={setback.fell_to}/>
    <Blockers debate={debate} title="Hangs on" numbers={setback.hangs_on}/>
    <Blockers debate={debate} title="Rebutting that would revive" numbers={setback.would_return}/>
    if debate.reply_state(@number) is some(state) {
      <ReplyNote point={@point} state={state}/>
    }
    if @is_mine { <PointActions debate={debate} number={@number}/> }
  </article>
}

view Blockers(debate: Debate, title: Str, numbers: [Int]) {
  if not numbers.is_empty() {
    <h4>{title}</h4>
    <ul class="links blockers" aria-label={title}>
      for number in numbers key number {
        <li>
          <PointLink debate={debate} number={number}/>
          if debate.may_post { <RebutButton debate={debate} number={number}/> }
          <Paragraph text={debate.argument.points[number].wording.detail}/>
        </li>
      }
    </ul>
  }
}
