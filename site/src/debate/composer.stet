// The dialog in which someone writes a point, and chooses what it attacks.
import browser
import drafts
import editing { Draft }
import form_state
import widgets/combobox
import widgets/dialog
import widgets/toasts
import ../../../share/debate { Debate }
import ../../../share/history
import ../../../share/point { Point, Wording, proposal_number }
import ../../../src/points
import ../layout { Field }
import ./dialog_slot { DialogSlot }
import ./parts { Paragraph }
import ./phrases { names_of }
import ./preview { Preview }
import ./search { option_for, target_options }

// Its subject is what the new point starts out attacking.
var writing = DialogSlot<List<Int>>()

pub fn start(debate: Debate, take targets: List<Int>) { @writing.open(debate, targets) }

// This stays open if the debate closes meanwhile, so that the writer is told, and keeps their
// words.
pub view Composer(debate: Debate) {
  if @writing.subject_in(debate) is some(targets) {
    <PointDialog debate={debate} first_targets={targets} on.close={@writing.close()}/>
  }
}

data NewPoint { wording: Wording, targets: List<Int> }

// Each way into this dialog keeps a draft of its own, so that words about one point don't turn up
// under another.
view PointDialog(debate: Debate, first_targets: List<Int>, on.close) {
  var draft = Draft<NewPoint>.blank().preset((edit new) => new.targets.set(first_targets))
  var search = ""

  // A draft can outlast a point that it names, if the server goes back to a backup.
  live targets = (@draft.targets.value() else []).filter(it => it < debate.argument.points.size)

  fn post(point: NewPoint) {
    number = await Server.points.post(debate.id, point.wording, @targets)
    toasts.show("Posted as #{number}", kind: :success)
  }

  // Escape also closes the list of points, so it's easy to press once too often.
  fn escape() {
    if not form_state.is_dirty("new-point") { return on.close() }
    if await dialog.confirm("Discard this point?", accept: "Discard", decline: "Keep writing") {
      await document.element("form#new-point").reset()
      await on.close()
    }
  }

  <dialog.AlertDialog class="wide-dialog" aria-label="New point" on.close={await escape()}>
    <form
      id="new-point"
      edits={edit @draft}
      key={names_of(first_targets)}
      on.submit={
        await post(form)
        form.reset()
        await on.close()
      }
    >
      <h2>{heading(@targets)}</h2>
      if @targets is [target] { <Quote point={debate.argument.points[target]}/> }
      <Field
        label="Your point, in one line"
        value={edit @draft.wording.headline}
        required
        autofocus
        autocomplete="off"
      />
      <div>
        <label>
          "Reasons and evidence" <textarea rows="4" value={edit @draft.wording.detail}></textarea>
        </label>
      </div>
      <div class="field">
        <label for="targets">"What it attacks"</label>
        <combobox.MultiSelect
          id="targets"
          placeholder="Find a point"
          chosen={@targets.map(number => option_for(debate, number))}
          options={target_options(debate, @search)}
          on.search={@search = value}
          on.change={@draft.targets.set(value.filter_map(option => option.value.to_int()))}
        />
      </div>
      <Preview debate={debate} effects={history.effects_of_posting(debate.argument, @targets)}/>
      <drafts.Autosave name="point against {names_of(first_targets)}"/>
      <footer>
        <small class="muted">"You can withdraw a point later, but not reword it."</small>
        <button
          type="button"
          on.click={
            form.reset()
            on.close()
          }
        >
          "Cancel"
        </button>
        <button class="primary">"Post"</button>
      </footer>
    </form>
  </dialog.AlertDialog>
}

// The dialog covers the point that's being answered, so it repeats it.
view Quote(point: Point) {
  <blockquote class="quote">
    <b>{point.shown_headline()}</b>
    <Paragraph text={point.wording.detail}/>
  </blockquote>
}

fn heading(targets: [Int]) -> Text {
  [target] = targets else return "Post a point"
  if target == proposal_number { "Object to the proposal" } else { "Rebut #{target}" }
}
