// The dialog in which a chair closes a debate.
import calls
import drafts
import editing { Draft }
import widgets/dialog
import ../../../share/debate { Debate }
import ../../../share/proposal { Prose }
import ../../../share/tally { Tally }
import ../../../src/chair
import ./phrases { describe, in_words }

// The decision is on the debate as this dialog shows it. If a move arrives while it's open, the
// first press is stopped.
pub view CloseDialog(debate: Debate, moves_on_arrival: Int, on.close, on.closed) {
  // Leaving the dialog keeps these, so that the chair can go and read a new move.
  var remarks = Draft<Prose>.blank()
  live decision = calls.deciding_on(debate.progress)
  live agenda = debate.agenda()
  live disputes = @agenda.size().with_noun("dispute", "disputes")
  live awaited = Set.of(@agenda.awaiting.map(number => copy debate.argument.points[number].author))

  <dialog.AlertDialog class="wide-dialog" aria-label="Close the debate" on.close={on.close()}>
    <form
      edits={edit @remarks}
      key={debate.id}
      on.submit={
        await Server.chair.close(@decision.seen, form)
        await on.closed()
        await on.close()
      }
    >
      <hgroup>
        <h2>"Close this debate?"</h2>
        <p>"Nobody will be able to post, attack, reply or withdraw, and it can't be reopened."</p>
      </hgroup>
      <p class="alert">"{Tally(debate.argument).headline()}, with {@disputes} on the agenda."</p>
      if not @agenda.awaiting.is_empty() {
        <p class="alert warning awaited">
          "Still awaiting a reply from {in_words(@awaited.map(author => author.shown_name()))}. You can close anyway, and those objections stay on the agenda."
        </p>
      }
      <AllMoves debate={debate} first_new={moves_on_arrival}/>
      <div>
        <label>
          "Closing remarks, if any"
          <textarea value={edit @remarks} autofocus></textarea>
        </label>
      </div>
      <drafts.Autosave name="closing remarks"/>
      <footer>
        <button type="button" on.click={on.close()}>"Keep it open"</button>
        <button class="danger">"Close it for good"</button>
      </footer>
    </form>
  </dialog.AlertDialog>
}

// Some tabs don't show every move, and the dialog covers them anyway. A page that has just been
// loaded can't know which the chair has read, so they're all here.
view AllMoves(debate: Debate, first_new: Int) {
  if not debate.moves.is_empty() {
    <div class="inset all-moves" role="group" tabindex="0" aria-label="Moves">
      <h4>"{debate.moves.size.with_noun("move", "moves")}, newest first"</h4>
      <ul>
        if debate.moves.size <= most_drawn_at_once {
          for position in reverse 0..debate.moves.size key position {
            <MoveRow debate={debate} position={position} is_new={position >= first_new}/>
          }
        } else {
          for position in reverse 0..debate.moves.size key position row_height 28 {
            <MoveRow debate={debate} position={position} is_new={position >= first_new}/>
          }
        }
      </ul>
    </div>
  }
}

// There's no limit on moves, so a longer list is drawn as it's scrolled to.
const most_drawn_at_once = 1_000

view MoveRow(debate: Debate, position: Int, is_new: Bool) {
  live move = debate.moves[position]

  <li>
    if is_new { <span class="badge primary">"New"</span>" " }
    "{describe(debate, @move)}: {debate.argument.points[@move.number].shown_headline()}"
  </li>
}
