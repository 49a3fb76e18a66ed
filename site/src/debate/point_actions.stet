// What someone with a seat can do about a point: rebut it, or if it's theirs, reply for it, aim
// it or withdraw it.
import icons { Icon }
import widgets/combobox
import widgets/dialog
import ../../../share/debate { Debate }
import ../../../share/history
import ../../../share/point { name_of, proposal_number }
import ../../../src/points
import ./composer
import ./preview { Preview }
import ./replying { ReplyButtons }
import ./search { target_options }

type Question = which_target | whether_to_withdraw

pub view PointActions(debate: Debate, number: Int) {
  var asking: Question? = none

  if debate.may_change(number) {
    <footer class="row">
      if debate.reply_state(number) is not none { <ReplyButtons debate={debate} number={number}/> }
      <button
        class="small"
        aria-label="Add an attack by #{number}"
        on.click={@asking = :which_target}
      >
        <Icon name={icons.crosshair}/>"Add an attack"
      </button>
      <button
        class="small"
        aria-label="Withdraw #{number}"
        on.click={@asking = :whether_to_withdraw}
      >
        <Icon name={icons.undo_2}/>"Withdraw"
      </button>
    </footer>
  } else if debate.may_post and not debate.argument.points[number].is_withdrawn {
    <footer class="row"><RebutButton debate={debate} number={number}/></footer>
  }
  if @asking is :which_target {
    <AttackDialog debate={debate} number={number} on.close={@asking = none}/>
  } else if @asking is :whether_to_withdraw {
    <WithdrawDialog debate={debate} number={number} on.close={@asking = none}/>
  }
}

pub view RebutButton(debate: Debate, number: Int) {
  <button class="small" on.click={composer.start(debate, [number])}>
    <Icon name={icons.reply}/>
    if number == proposal_number { "Object" } else { "Rebut #{number}" }
  </button>
}

pub view DropAttackButton(debate: Debate, number: Int, target: Int) {
  <button
    class="ghost icon small"
    aria-label="Stop #{number} attacking {name_of(target)}"
    data-tip="Drop this attack"
    on.click={await Server.points.drop_attack(debate.id, number, target)}
  >
    <Icon name={icons.x}/>
  </button>
}

view AttackDialog(debate: Debate, number: Int, on.close) {
  var search = ""
  var target: Int? = none
  live point = debate.argument.points[number]
  live options = target_options(debate, @search).filter(option => {
    option.value.to_int() is some(other) and other != number and not @point.targets.has(other)
  })

  <dialog.Dialog class="wide-dialog" aria-label="Add an attack" on.close={on.close()}>
    <form
      on.submit={
        await Server.points.attack(debate.id, number, @target else return)
        await on.close()
      }
    >
      <hgroup><h2>"What else does #{number} attack?"</h2><p>{@point.shown_headline()}</p></hgroup>
      <combobox.Combobox
        aria-label="Point to attack"
        placeholder="Find a point"
        autofocus
        mode={:auto_highlight}
        text={@search}
        options={@options}
        on.input={(@search, @target) = (value, none)}
        on.pick={(@search, @target) = (value.label, value.value.to_int())}
      >
        view row(option) { {option.label} }
      </combobox.Combobox>
      if @target is some(target) {
        <Preview
          debate={debate}
          effects={history.effects_of(debate.argument, number, :attacked(target))}
        />
      }
      <footer>
        <button type="button" on.click={on.close()}>"Cancel"</button>
        <button class="primary" disabled={@target is none}>"Attack it"</button>
      </footer>
    </form>
  </dialog.Dialog>
}

view WithdrawDialog(debate: Debate, number: Int, on.close) {
  <dialog.Dialog class="wide-dialog" aria-label="Withdraw a point" on.close={on.close()}>
    <form
      on.submit={
        await Server.points.withdraw(debate.id, number)
        await on.close()
      }
    >
      <hgroup>
        <h2>"Withdraw #{number}?"</h2>
        <p>{debate.argument.points[number].shown_headline()}</p>
      </hgroup>
      <p>
        "It will stay on the record, struck out, and will attack nothing. This can't be undone."
      </p>
      <Preview debate={debate} effects={history.effects_of(debate.argument, number, :withdrew)}/>
      <footer>
        <button type="button" autofocus on.click={on.close()}>"Keep it"</button>
        <button class="danger">"Withdraw it"</button>
      </footer>
    </form>
  </dialog.Dialog>
}
