// Where a chair opens a debate. Anyone else is refused the list of people, and gets the error page.
import editing { Draft }
import router
import time
import ../../share/proposal { Proposal }
import ../../share/typed { isolated }
import ../../src/chair
import ./layout { Field, Shell }

view NewDebateScreen() at "/new" in Shell {
  live roster = await Server.chair.roster()
  var draft = Draft<Proposal>.blank()

  fn open(proposal: Proposal, meeting: time.Date, seats: List<Text>) {
    id = await Server.chair.open(proposal, meeting, seats)
    router.push("/debates/{id}")
  }

  <title>"Open a debate"</title>
  <main class="flow narrow">
    <hgroup>
      <h1>"Open a debate"</h1>
      <p>"Put a proposal to the committee, to argue over in writing before it meets."</p>
    </hgroup>
    <form class="card" edits={edit @draft} key={1} on.submit={await open(form)}>
      <ProposalFields proposal={edit @draft}/>
      <Field label="Meeting day" name="meeting" type="date" required/>
      <fieldset class="seat-choices">
        <legend>"Who has a seat, besides you"</legend>
        // Nobody starts out ticked, since the roster can grow while this is being filled in.
        for person in @roster.others {
          <label>
            <input type="checkbox" name="seats" value={person.id}/>
            <span>
              "{isolated(person.name)} "<small class="muted">{isolated(person.email)}</small>
            </span>
          </label>
        }
        <p class="muted">
          if @roster.others.is_empty() {
            "Nobody else has an account yet. You can invite people, and seat them later."
          } else {
            "Leave out anyone with a conflict of interest. A member sees nothing without a seat."
          }
        </p>
      </fieldset>
      <footer>
        <small class="muted">"The proposal can't be reworded afterward."</small>
        <button type="button" on.click={router.push("/")}>"Cancel"</button>
        <button class="primary">"Open the debate"</button>
      </footer>
    </form>
  </main>
}

view ProposalFields(edit proposal: Draft<Proposal>) {
  <Field label="Title" value={edit @proposal.title} placeholder="A second cold store" required/>
  <Field label="Borrower" value={edit @proposal.borrower} placeholder="Harbor Foods" required/>
  <Field
    label="What's proposed"
    value={edit @proposal.terms}
    placeholder="Lend $2.4m over seven years, secured on the freehold"
    required
  />
  <div>
    <label>"The case for it" <textarea rows="5" value={edit @proposal.summary}></textarea></label>
  </div>
}
