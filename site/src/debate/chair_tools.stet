// The chair's buttons on an open debate.
import icons { Icon }
import ../../../share/debate { Debate }
import ./arrangements { Arrangements }
import ./closing { CloseDialog }

type Tool = arrangements | closing

pub view ChairTools(debate: Debate, on.closed) {
  var using: Tool? = none
  var moves_on_arrival = debate.moves.size

  if debate.may_chair {
    <button class="ghost" on.click={@using = :arrangements}>
      <Icon name={icons.users}/>"Seats and date"
    </button>
    <button class="ghost" on.click={@using = :closing}>
      <Icon name={icons.gavel}/>"Close debate"
    </button>
  }
  if @using is :arrangements {
    <Arrangements debate={debate} on.close={@using = none}/>
  } else if @using is :closing {
    <CloseDialog
      debate={debate}
      moves_on_arrival={@moves_on_arrival}
      on.close={@using = none}
      on.closed={on.closed()}
    />
  }
}
