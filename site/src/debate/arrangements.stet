// The chair's dialog for a debate's seats and its meeting day.
import editing { Draft }
import widgets/dialog
import widgets/toasts
import ../../../share/debate { Debate }
import ../../../src/chair
import ../layout { Field }
import ./seats { Row, SeatRow, rows_of }
import ./stand_in_dialog { StandInDialog }

pub view Arrangements(debate: Debate, on.close) {
  live roster = Server.chair.roster()
  live rows = if @roster is some(roster) { rows_of(debate, roster) } else { [] }
  var covering: Row? = none

  <dialog.Dialog class="wide-dialog stack" aria-label="Seats and date" on.close={on.close()}>
    <h2>"Seats and date"</h2>
    <MeetingDay debate={debate}/>
    <ul class="list seats">
      for row in @rows {
        <SeatRow debate={debate} row={row} on.cover={@covering = row}/>
      }
    </ul>
    <footer>
      <small class="muted">
        "If someone loses their seat, their points stay in the debate. They stop standing in, and lose their own stand-in."
      </small>
      <button on.click={on.close()}>"Done"</button>
    </footer>
  </dialog.Dialog>
  if @covering is some(row) {
    <StandInDialog debate={debate} covered={row} rows={@rows} on.close={@covering = none}/>
  }
}

view MeetingDay(debate: Debate) {
  var meeting = Draft.of(debate.meeting)

  <form
    class="row meeting-day"
    edits={edit @meeting}
    key={debate.id}
    on.submit={
      await Server.chair.move_meeting(debate.id, form)
      toasts.show("The meeting day is saved", kind: :success)
    }
  >
    <Field label="Meeting day" type="date" value={edit @meeting} required/>
    <button>"Move the meeting"</button>
  </form>
}
