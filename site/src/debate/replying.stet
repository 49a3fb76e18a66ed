// The buttons and the dialogs with which an objector accepts or contests the rebuttals.
import calls { Seen }
import drafts
import editing { Draft }
import icons { Icon }
import widgets/dialog
import widgets/toasts
import ../../../share/debate { Debate }
import ../../../share/point { Point }
import ../../../share/proposal { Line }
import ../../../share/replies
import ../../../src/debates
import ../../../src/points
import ../layout { Field }
import ./dialog_slot { DialogSlot }
import ./parts { PointLinks, PointWords }

// What an author is asked to confirm. It doesn't follow other people's moves, and only changes
// along with a refusal that says so.
data Quoted { objection: Point, rebuttals: List<Point> }

var accepting = DialogSlot<Quoted>()
var contesting = DialogSlot<Int>()  // Its subject is the objection's number.

fn ask_to_accept(debate: Debate, number: Int) {
  points = debate.argument.points
  rebuttals = replies.rebuttals_of(debate.argument, number).map(it => copy points[it])
  if rebuttals.is_empty() { return }  // It's no longer defeated, which confirming will say.
  @accepting.open(debate, Quoted { objection: points[number], rebuttals })
}

pub view ReplyButtons(debate: Debate, number: Int) {
  <button
    class="small"
    aria-label="Accept the rebuttals of #{number}"
    on.click={ask_to_accept(debate, number)}
  >
    <Icon name={icons.handshake}/>"Accept the rebuttals"
  </button>
  <button
    class="small"
    aria-label="Contest the rebuttals of #{number}"
    on.click={@contesting.open(debate, number)}
  >
    <Icon name={icons.flag}/>"Contest"
  </button>
}

// The screen draws these, and not the objection's card, which someone else's move could take away
// along with what's been quoted or typed.
pub view ReplyDialogs(debate: Debate) {
  if @accepting.subject_in(debate) is some(asked) {
    <AcceptForm
      debate_id={debate.id}
      asked={asked}
      on.changed={ask_to_accept(value, asked.objection.number)}
      on.close={@accepting.close()}
    />
  }
  if @contesting.subject_in(debate) is some(number) {
    <ContestForm debate={debate} number={number} on.close={@contesting.close()}/>
  }
}

view AcceptForm(debate_id: Text, asked: Quoted, on.changed: Debate, on.close) {
  live number = asked.objection.number

  fn accept() {
    // allow(unchecked-edit): No refresh changes `asked`, so this is what the author has read.
    seen = Seen.of(asked.rebuttals.map(point => point.number))
    await Server.points.accept(debate_id, @number, seen) catch error {
      // The screen may not have heard of the change yet.
      if error.code == "changed_elsewhere" { on.changed(await Server.debates.get(debate_id)) }
      fail error
    }

    toasts.show("You accepted the rebuttals of #{@number}", kind: :success)
    await on.close()
  }

  <dialog.AlertDialog
    class="wide-dialog"
    aria-label="Confirm your acceptance"
    on.close={on.close()}
  >
    <form on.submit={await accept()}>
      // The focus starts here, so that a second Enter confirms nothing.
      <h2 tabindex="-1" autofocus>"Accept the rebuttals of #{@number}?"</h2>
      <div class="inset">
        <h4>"Your objection"</h4>
        <PointWords point={asked.objection}/>
        <h4>"Fell to"</h4>
        <ul class="links">
          for rebuttal in asked.rebuttals {
            <li><PointWords point={rebuttal}/></li>
          }
        </ul>
      </div>
      <footer>
        <small class="muted">"This settles it, and takes it off the agenda's disputes."</small>
        <button type="button" on.click={on.close()}>"Cancel"</button>
        // The page drops the rest of a quick double click by itself, but not of a slow one.
        <button class="primary" on.click={if event.click_count > 1 { event.prevent_default() }}>
          "Accept them"
        </button>
      </footer>
    </form>
  </dialog.AlertDialog>
}

view ContestForm(debate: Debate, number: Int, on.close) {
  var reason = Draft<Line>.blank()

  <dialog.AlertDialog class="wide-dialog" aria-label="Contest the rebuttals" on.close={on.close()}>
    <form
      edits={edit @reason}
      key={number}
      on.submit={
        await Server.points.contest(debate.id, number, form)
        toasts.show("You contested the rebuttals of #{number}", kind: :success)
        await on.close()
      }
    >
      <hgroup>
        <h2>"Contest the rebuttals of #{number}"</h2>
        <p>{debate.argument.points[number].shown_headline()}</p>
      </hgroup>
      <div class="quote">
        <PointLinks debate={debate} numbers={replies.rebuttals_of(debate.argument, number)}/>
      </div>
      <Field
        label="Your reason, in one line"
        value={edit @reason}
        required
        autofocus
        autocomplete="off"
      />
      <drafts.Autosave name="contest of #{number}"/>
      <footer>
        <small class="muted">"This goes on the agenda. It changes no label."</small>
        <button
          type="button"
          on.click={
            form.reset()
            on.close()
          }
        >
          "Cancel"
        </button>
        <button class="primary">"Contest them"</button>
      </footer>
    </form>
  </dialog.AlertDialog>
}
