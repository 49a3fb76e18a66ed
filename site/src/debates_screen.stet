// The first screen, which lists the debates that this person may see.
import fields
import icons { Icon }
import locale
import time
import extra/data_table { DataTable }
import ../../share/argument { Status }
import ../../share/typed { isolated }
import ../../src/account
import ../../src/debates { Summary }
import ./debate/parts { StatusBadge, StatusIcon }
import ./layout { Shell }

view DebatesScreen() at "/" in Shell {
  live summaries = await Server.debates.list()
  live is_chair = await Server.account.is_chair()
  live open = @summaries.filter(it => not it.is_closed).sorted_by(it => it.meeting)
  live closed = @summaries.filter(it => it.is_closed).map(closed_row)

  <title>"Debates"</title>
  <main class="flow debates">
    <header>
      <hgroup><h1>"Debates"</h1><p>"Those that meet soonest come first."</p></hgroup>
      if @is_chair {
        <a class="button primary" href="/new"><Icon name={icons.plus}/>"Open a debate"</a>
      }
    </header>
    if @open.is_empty() {
      <p class="empty">
        if @is_chair {
          "No debate is open. Open one for each proposal that's coming to the committee."
        } else {
          "You have no seat in an open debate. It'll appear here when the chair gives you one."
        }
      </p>
    } else {
      <ul class="open-debates">
        for summary in @open { <OpenDebate summary={summary}/> }
      </ul>
    }
    if not @closed.is_empty() { <ClosedDebates rows={@closed}/> }
  </main>
}

view OpenDebate(summary: Summary) {
  var today = locale.local_date(Clock.now())
  live is_overdue = @today is some(day) and summary.meeting < day

  <li class="card">
    <p class="meets" class.danger={@is_overdue}>
      <Icon name={icons.calendar}/>
      if @is_overdue { "Was to meet on " } else { "Meets on " }
      {locale.date(summary.meeting)}
      <span class="end">{summary.point_count.with_noun("point", "points")}</span>
    </p>
    <h2><a href="/debates/{summary.id}">{isolated(summary.title)}</a></h2>
    <p class="terms"><b>{isolated(summary.borrower)}</b><br/>{isolated(summary.terms)}</p>
    <p class="state is-{summary.tally.proposal.name}">
      <StatusIcon status={summary.tally.proposal}/>{summary.tally.headline()}
    </p>
    if summary.setback_count > 0 {
      <a class="todo" href="/debates/{summary.id}?tab=yours">
        <Icon name={icons.reply}/>{call_to_defend(summary)}
      </a>
    }
    if summary.dispute_count > 0 {
      <a class="todo" href="/debates/{summary.id}?tab=agenda">
        <Icon name={icons.list_ordered}/>
        "{summary.dispute_count.with_noun("dispute", "disputes")} on the agenda"
      </a>
    }
  </li>
}

fn call_to_defend(summary: Summary) -> Text {
  if summary.covered_count == 0 { return "Defend {summary.setback_count} of your points" }
  points = summary.setback_count.with_noun("point", "points")
  "Defend {points}, {summary.covered_count} as a stand-in"
}

pub data ClosedRow {
  id: Text,
  title: Text,
  borrower: Text,
  meeting: time.Date,
  outcome: Status,
  disputes: Int,
}

pub ClosedRow is fields.Fields

fn closed_row(summary: Summary) -> ClosedRow {
  ClosedRow {
    id: summary.id,
    title: summary.title,
    borrower: summary.borrower,
    meeting: summary.meeting,
    outcome: summary.tally.proposal,
    disputes: summary.dispute_count,
  }
}

view ClosedDebates(rows: List<ClosedRow>) {
  live columns = [
    data_table.column("title", "Debate", cell_class: "wrap"),
    data_table.column("borrower", "Borrower", cell_class: "wrap"),
    data_table.column("meeting", "Meeting"),
    data_table.column("outcome", "Proposal"),
    data_table.column("disputes", "Disputes left"),
  ]
  live table = data_table.table(rows, row => row.id, @columns, default_sort: "-meeting")

  <section>
    <h2>"Closed"</h2>
    <DataTable table={@table} label="Closed debates">
      view cell(row, field) {
        match field {
          "title" => <a class="row-link" href="/debates/{row.id}?tab=agenda">
            {isolated(row.title)}
          </a>
          "borrower" => "{isolated(row.borrower)}"
          "meeting" => "{locale.date(row.meeting)}"
          "outcome" => <StatusBadge status={row.outcome}/>
          else => "{@table.cell_text(row, field)}"
        }
      }
    </DataTable>
  </section>
}
