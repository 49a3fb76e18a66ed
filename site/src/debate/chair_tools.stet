// The chair's buttons on an open debate, and the dialogs behind them.
import avatar { Avatar }
import calls
import drafts
import editing { Draft }
import icons { Icon }
import widgets/dialog
import widgets/toasts
import ../../../share/debate { Debate }
import ../../../share/proposal { Prose }
import ../../../share/tally { Tally }
import ../../../share/typed { isolated }
import ../../../src/chair { Roster }
import ../layout { Field }
import ./parts { describe, in_words }

type Tool = arrangements | closing

pub view ChairTools(debate: Debate, on.closed) {
  var using: Tool? = none
  var moves_on_arrival = debate.moves.size

  if debate.may_chair {
    <button class="ghost" on.click={@using = :arrangements}>
      <Icon name={icons.users}/>"Seats and date"
    </button>
    <button class="ghost" on.click={@using = :closing}>
      <Icon name={icons.gavel}/>"Close debate"
    </button>
  }
  if @using is :arrangements {
    <Arrangements debate={debate} on.close={@using = none}/>
  } else if @using is :closing {
    <CloseDialog
      debate={debate}
      moves_on_arrival={@moves_on_arrival}
      on.close={@using = none}
      on.closed={on.closed()}
    />
  }
}

view Arrangements(debate: Debate, on.close) {
  live roster = Server.chair.roster()
  live rows = if @roster is some(roster) { rows_of(debate, roster) } else { [] }
  var meeting = Draft.of(debate.meeting)
  var covering: Row? = none

  <dialog.Dialog class="wide-dialog stack" aria-label="Seats and date" on.close={on.close()}>
    <h2>"Seats and date"</h2>
    <form
      class="row meeting-day"
      edits={edit @meeting}
      key={debate.id}
      on.submit={
        await Server.chair.move_meeting(debate.id, form)
        toasts.show("The meeting day is saved", kind: :success)
      }
    >
      <Field label="Meeting day" type="date" value={edit @meeting} required/>
      <button>"Move the meeting"</button>
    </form>
    <ul class="list seats">
      for row in @rows {
        <SeatRow debate={debate} row={row} on.cover={@covering = row}/>
      }
    </ul>
    <footer>
      <small class="muted">
        "If someone loses their seat, their points stay in the debate. They stop standing in, and lose their own stand-in."
      </small>
      <button on.click={on.close()}>"Done"</button>
    </footer>
  </dialog.Dialog>
  if @covering is some(row) {
    <StandInDialog debate={debate} covered={row} rows={@rows} on.close={@covering = none}/>
  }
}

// `detail` tells apart people who have the same name.
data Row { key id: Text, name: Text, detail: Text }

// Someone whose account has been disabled isn't on the roster, but may still have a seat.
fn rows_of(debate: Debate, roster: Roster) -> List<Row> {
  current = ([copy roster.me] + roster.others).map(it => Row {
    id: it.id,
    name: it.name,
    detail: isolated(it.email),
  })

  former = debate.seats
    .filter(seat => not current.any(row => row.id == seat.id))
    .map(seat => Row { id: seat.id, name: seat.name, detail: "can't sign in" })
  current + former
}

view SeatRow(debate: Debate, row: Row, on.cover) {
  live name = isolated(row.name)
  live is_seated = debate.has_seat(row.id)
  live cover =
    debate.stand_in_for(row.id).map(it => "{it.shown_name()} stands in") else "Name a stand-in"

  <li>
    <Avatar name={row.name}/>
    <div>
      {@name}
      <small>
        if @is_seated { "Has a seat · " } else { "No seat · " }
        <span>{row.detail}</span>
      </small>
      if @is_seated {
        <button
          class="link stand-in"
          aria-label="{@cover} for {@name}, {row.detail}"
          on.click={on.cover()}
        >
          {@cover}
        </button>
      }
    </div>
    if @is_seated {
      <button
        class="ghost small"
        aria-label="Unseat {@name}, {row.detail}"
        on.click={await Server.chair.unseat(debate.id, row.id)}
      >
        "Unseat"
      </button>
    } else {
      <button
        class="small"
        aria-label="Seat {@name}, {row.detail}"
        on.click={await Server.chair.seat(debate.id, row.id)}
      >
        "Seat"
      </button>
    }
  </li>
}

view StandInDialog(debate: Debate, covered: Row, rows: [Row], on.close) {
  live name = isolated(covered.name)
  var stand_in = Draft.of(debate.stand_ins.get(covered.id))

  <dialog.Dialog class="wide-dialog" aria-label="Choose a stand-in" on.close={on.close()}>
    <form
      edits={edit @stand_in}
      key={covered.id}
      on.submit={
        await Server.chair.set_stand_in(debate.id, covered.id, form)
        await on.close()
      }
    >
      <hgroup>
        <h2>"Who stands in for {@name}?"</h2>
        <p>"They're shown the points that {@name} still needs to answer."</p>
      </hgroup>
      <div>
        <label>
          "Stand-in for {@name}"
          <select value={edit @stand_in} autofocus>
            <option value="">"Nobody"</option>
            for row in rows if row.id != covered.id and debate.has_seat(row.id) {
              <option value={row.id}>"{isolated(row.name)} ({row.detail})"</option>
            }
          </select>
        </label>
      </div>
      <footer>
        <button type="button" on.click={on.close()}>"Cancel"</button>
        <button class="primary">"Save"</button>
      </footer>
    </form>
  </dialog.Dialog>
}

// The decision is on the debate as this dialog shows it. If a move arrives while it's open, the
// first press is stopped.
view CloseDialog(debate: Debate, moves_on_arrival: Int, on.close, on.closed) {
  // Leaving the dialog keeps these, so that the chair can go and read a new move.
  var remarks = Draft<Prose>.blank()
  live decision = calls.deciding_on(debate.progress)
  live agenda = debate.agenda()
  live disputes = @agenda.size().with_noun("dispute", "disputes")
  live awaited = Set.of(@agenda.awaiting.map(number => copy debate.argument.points[number].author))

  <dialog.AlertDialog class="wide-dialog" aria-label="Close the debate" on.close={on.close()}>
    <form
      edits={edit @remarks}
      key={debate.id}
      on.submit={
        await Server.chair.close(@decision.seen, form)
        await on.closed()
        await on.close()
      }
    >
      <hgroup>
        <h2>"Close this debate?"</h2>
        <p>"Nobody will be able to post, attack, reply or withdraw, and it can't be reopened."</p>
      </hgroup>
      <p class="alert">"{Tally(debate.argument).headline()}, with {@disputes} on the agenda."</p>
      if not @agenda.awaiting.is_empty() {
        <p class="alert warning awaited">
          "Still awaiting a reply from {in_words(@awaited.map(author => author.shown_name()))}. You can close anyway, and those objections stay on the agenda."
        </p>
      }
      <AllMoves debate={debate} first_new={moves_on_arrival}/>
      <div>
        <label>
          "Closing remarks, if any"
          <textarea value={edit @remarks} autofocus></textarea>
        </label>
      </div>
      <drafts.Autosave name="closing remarks"/>
      <footer>
        <button type="button" on.click={on.close()}>"Keep it open"</button>
        <button class="danger">"Close it for good"</button>
      </footer>
    </form>
  </dialog.AlertDialog>
}

// Some tabs don't show every move, and the dialog covers them anyway. A page that has just been
// loaded can't know which the chair has read, so they're all here.
view AllMoves(debate: Debate, first_new: Int) {
  if not debate.moves.is_empty() {
    <div class="preview all-moves" role="group" tabindex="0" aria-label="Moves">
      <h4>"{debate.moves.size.with_noun("move", "moves")}, newest first"</h4>
      <ul>
        if debate.moves.size <= most_drawn_at_once {
          for position in reverse 0..debate.moves.size key position {
            <MoveRow debate={debate} position={position} is_new={position >= first_new}/>
          }
        } else {
          for position in reverse 0..debate.moves.size key position row_height 28 {
            <MoveRow debate={debate} position={position} is_new={position >= first_new}/>
          }
        }
      </ul>
    </div>
  }
}

// There's no limit on moves, so a longer list is drawn as it's scrolled to.
const most_drawn_at_once = 1_000

view MoveRow(debate: Debate, position: Int, is_new: Bool) {
  live move = debate.moves[position]

  <li>
    if is_new { <span class="badge primary">"New"</span>" " }
    "{describe(debate, @move)}: {debate.argument.points[@move.number].shown_headline()}"
  </li>
}
