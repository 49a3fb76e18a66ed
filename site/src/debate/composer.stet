// The dialog in which someone writes a point, and chooses what it attacks.
import widgets/combobox { Option }
import widgets/dialog
import widgets/toasts
import ../../../share/debate { Debate }
import ../../../share/history
import ../../../share/point { Point, Wording, proposal_number }
import ../../../src/points
import ../layout { Field }
import ./parts { matches, title_of }
import ./preview { Preview }

// Buttons all over a debate's screen open the one dialog.
data Opening { debate_id: Text, targets: List<Int> }

var opening: Opening? = none

pub fn start(debate_id: Str, take targets: List<Int>) { @opening = Opening { debate_id, targets } }

// This stays open if the debate closes meanwhile, so that the writer is told, and keeps their
// words.
pub view Composer(debate: Debate) {
  if @opening is some(opening) and opening.debate_id == debate.id {
    <PointDialog debate={debate} first_targets={opening.targets} on.close={@opening = none}/>
  }
}

view PointDialog(debate: Debate, first_targets: List<Int>, on.close) {
  var has_typed = false

  // Escape also closes the list of points, so it's easy to press once too often.
  fn escape() {
    if @has_typed {
      is_sure =
        await dialog.confirm("Discard this point?", accept: "Discard", decline: "Keep writing")
      if not is_sure { return }
    }

    await on.close()
  }

  <dialog.AlertDialog
    class="wide-dialog"
    aria-label="New point"
    on.input={@has_typed = true}
    on.close={await escape()}
  >
    <PointForm debate={debate} first_targets={first_targets} on.close={on.close()}/>
  </dialog.AlertDialog>
}

view PointForm(debate: Debate, first_targets: List<Int>, on.close) {
  var targets = first_targets
  var search = ""

  fn post(wording: Wording) {
    number = await Server.points.post(debate.id, wording, @targets)
    toasts.show("Posted as #{number}", kind: :success)
    await on.close()
  }

  // allow(unchecked-edit): This only adds a point, and replaces nothing.
  <form on.submit={await post(form)}>
    <h2>{heading(@targets)}</h2>
    if @targets is [target] { <Quote point={debate.argument.points[target]}/> }
    <Field label="Your point, in one line" name="headline" required autofocus autocomplete="off"/>
    <div>
      <label>"Reasons and evidence" <textarea name="detail" rows="4"></textarea></label>
    </div>
    <div class="field">
      <label for="targets">"What it attacks"</label>
      <combobox.MultiSelect
        id="targets"
        placeholder="Find a point"
        chosen={@targets.map(number => option_for(debate, number))}
        options={target_options(debate, @search)}
        on.search={@search = value}
        on.change={@targets = value.filter_map(option => option.value.to_int())}
      />
    </div>
    <Preview debate={debate} effects={history.effects_of_posting(debate.argument, @targets)}/>
    <footer>
      <small class="muted">"You can withdraw a point later, but not reword it."</small>
      <button type="button" on.click={on.close()}>"Cancel"</button>
      <button class="primary">"Post"</button>
    </footer>
  </form>
}

// The dialog covers the point that's being answered, so it repeats it.
view Quote(point: Point) {
  <blockquote class="quote">
    <b>{point.shown_headline()}</b>
    if not point.wording.detail.is_blank() { <p class="prose">{point.wording.detail}</p> }
  </blockquote>
}

fn heading(targets: [Int]) -> Text {
  [target] = targets else return "Post a point"
  if target == proposal_number { "Object to the proposal" } else { "Rebut #{target}" }
}

// The points that can be attacked and match what's been typed.
pub fn target_options(debate: Debate, search: Str) -> List<Option> {
  debate.argument.points
    .filter(point => not point.is_withdrawn and matches(point, search))
    .map(point => option_for(debate, point.number))
}

fn option_for(debate: Debate, number: Int) -> Option {
  headline = debate.argument.points[number].shown_headline()
  Option { value: "{number}", label: "{title_of(number)}: {headline}" }
}
