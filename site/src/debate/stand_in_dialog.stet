// Where a chair names, replaces or removes one person's stand-in.
import editing { Draft }
import widgets/dialog
import ../../../share/debate { Debate }
import ../../../share/typed { isolated }
import ../../../src/chair
import ./seats { Row }

pub view StandInDialog(debate: Debate, covered: Row, rows: [Row], on.close) {
  live name = isolated(covered.name)
  var stand_in = Draft.of(debate.stand_ins.get(covered.id))

  <dialog.Dialog class="wide-dialog" aria-label="Choose a stand-in" on.close={on.close()}>
    <form
      edits={edit @stand_in}
      key={covered.id}
      on.submit={
        await Server.chair.set_stand_in(debate.id, covered.id, form)
        await on.close()
      }
    >
      <hgroup>
        <h2>"Who stands in for {@name}?"</h2>
        <p>"They're shown the points that {@name} still needs to answer."</p>
      </hgroup>
      <div>
        <label>
          "Stand-in for {@name}"
          <select value={edit @stand_in} autofocus>
            <option value="">"Nobody"</option>
            for row in rows if row.id != covered.id and debate.has_seat(row.id) {
              <option value={row.id}>"{isolated(row.name)} ({row.detail})"</option>
            }
          </select>
        </label>
      </div>
      <footer>
        <button type="button" on.click={on.close()}>"Cancel"</button>
        <button class="primary">"Save"</button>
      </footer>
    </form>
  </dialog.Dialog>
}
