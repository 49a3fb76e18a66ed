// The first screen, which lists the debates that this person may see.
import ../../src/debates
import ./layout { Layout }

view DebatesScreen() at "/" in Layout {
  live summaries = await Server.debates.list()

  <h1>"Debates"</h1>
  <button on.click={Server.sign_out("/")}>"Sign out"</button>
  <ul class="list">
    for summary in @summaries { <li>{summary.proposal.title}</li> }
  </ul>
}
