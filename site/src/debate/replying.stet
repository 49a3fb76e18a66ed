// The buttons with which an objector accepts or contests the rebuttals, and the contest's dialog.
import calls
import icons { Icon }
import widgets/dialog
import widgets/toasts
import ../../../share/debate { Debate }
import ../../../share/replies
import ../../../src/points
import ../layout { Field }
import ./parts { PointLinks }

data Contesting { debate_id: Text, number: Int }

var contesting: Contesting? = none

// If the rebuttals change while these are showing, the next press of Accept is stopped.
pub view ReplyButtons(debate: Debate, number: Int) {
  live decision = calls.deciding_on(replies.rebuttals_of(debate.argument, number))

  <button
    class="small"
    aria-label="Accept the rebuttals of #{number}"
    on.click={
      await Server.points.accept(debate.id, number, @decision.seen)
      toasts.show("You accepted the rebuttals of #{number}", kind: :success)
    }
  >
    <Icon name={icons.handshake}/>"Accept the rebuttals"
  </button>
  <button
    class="small"
    aria-label="Contest the rebuttals of #{number}"
    on.click={@contesting = Contesting { debate_id: debate.id, number }}
  >
    <Icon name={icons.flag}/>"Contest"
  </button>
}

// The screen draws this, and not the objection's card, which someone else's move could take away
// along with what's been typed.
pub view ContestDialog(debate: Debate) {
  if @contesting is some(contesting) and contesting.debate_id == debate.id {
    <ContestForm debate={debate} number={contesting.number} on.close={@contesting = none}/>
  }
}

view ContestForm(debate: Debate, number: Int, on.close) {
  <dialog.AlertDialog class="wide-dialog" aria-label="Contest the rebuttals" on.close={on.close()}>
    // allow(unchecked-edit): The field starts blank, and the latest reply is meant to replace any other.
    <form
      on.submit={
        await Server.points.contest(debate.id, number, form)
        toasts.show("You contested the rebuttals of #{number}", kind: :success)
        await on.close()
      }
    >
      <hgroup>
        <h2>"Contest the rebuttals of #{number}"</h2>
        <p>{debate.argument.points[number].wording.headline}</p>
      </hgroup>
      <div class="quote">
        <PointLinks debate={debate} numbers={replies.rebuttals_of(debate.argument, number)}/>
      </div>
      <Field label="Your reason, in one line" name="reason" required autofocus autocomplete="off"/>
      <footer>
        <small class="muted">"This goes on the agenda. It changes no label."</small>
        <button type="button" on.click={on.close()}>"Cancel"</button>
        <button class="primary">"Contest them"</button>
      </footer>
    </form>
  </dialog.AlertDialog>
}
