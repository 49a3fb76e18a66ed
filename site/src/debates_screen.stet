// The first screen, which lists the debates that this person may see.
import icons { Icon }
import locale
import ../../src/account
import ../../src/debates
import ./layout { Shell }

view DebatesScreen() at "/" in Shell {
  live summaries = await Server.debates.list()
  live is_chair = await Server.account.is_chair()

  <title>"Debates"</title>
  <main class="flow">
    <header>
      <h1>"Debates"</h1>
      if @is_chair {
        <a class="button primary" href="/new"><Icon name={icons.plus}/>"Open a debate"</a>
      }
    </header>
    <ul class="list">
      for summary in @summaries {
        <li>
          <div>
            <a href="/debates/{summary.id}">{summary.proposal.title}</a>
            <small>"Meets {locale.date(summary.meeting)}"</small>
          </div>
        </li>
      }
    </ul>
  </main>
}
