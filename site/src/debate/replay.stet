// The debate's history, with the diagram as it was after any move.
import icons { Icon }
import locale
import ../../../share/debate { Debate }
import ../../../share/history
import ../../../share/point { proposal_number }
import ./diagram { Diagram }
import ./parts { StatusIcon }
import ./phrases { describe, title_of }

pub view Replay(debate: Debate) {
  // This is none while the reader is following the latest move.
  var paused_at: Int? = none
  live total = debate.moves.size
  live played = @paused_at else @total
  live argument = history.replay(debate.argument.points, debate.moves[..@played])
  live reply_states = @argument.points.map(point => debate.reply_state_at(@argument, point.number))

  fn go_to(count: Int) {
    @paused_at = if count < @total { max(count, 0) } else { none }
  }

  fn go_to_posting_of(number: Int) {
    position = debate.moves.find_where(move => move.number == number) else return go_to(0)
    go_to(position + 1)
  }

  if @total == 0 {
    <p class="empty">"Nobody has made a move yet."</p>
  } else {
    <div class="stack">
      <div class="row scrubber">
        <button
          class="icon"
          aria-label="Earlier"
          disabled={@played == 0}
          on.click={go_to(@played - 1)}
        >
          <Icon name={icons.chevron_left}/>
        </button>
        <button
          class="icon"
          aria-label="Later"
          disabled={@played == @total}
          on.click={go_to(@played + 1)}
        >
          <Icon name={icons.chevron_right}/>
        </button>
        <input
          type="range"
          aria-label="Move"
          min="0"
          max={@total}
          value={@played}
          on.input={go_to(value)}
        />
        <output>"Move {@played} of {@total}"</output>
      </div>
      <div class="explorer">
        <Diagram
          argument={@argument}
          reply_states={@reply_states}
          selected={if @played == 0 { proposal_number } else { debate.moves[@played - 1].number }}
          on.select={go_to_posting_of(value)}
        />
        <div class="card timeline">
          if @played > 0 { <Outcome debate={debate} count={@played}/> }
          <Moves debate={debate} played={@played} on.pick={go_to(value)}/>
        </div>
      </div>
    </div>
  }
}

view Moves(debate: Debate, played: Int, on.pick: Int) {
  <ol class="moves" aria-label="Moves, newest first">
    for position, move in debate.moves.reversed() key debate.moves.size - position {
      count = debate.moves.size - position
      <li>
        <button
          class="plain"
          aria-current={if count == played { "step" }}
          on.click={on.pick(count)}
        >
          <span>{describe(debate, move)}</span>
          <small>{locale.date_time(move.at)}</small>
        </button>
      </li>
    }
  </ol>
}

// What the last of the first `count` moves did to the labels, and to the defeated objections.
view Outcome(debate: Debate, count: Int) {
  live before = history.replay(debate.argument.points, debate.moves[..count - 1])
  live after = history.replay(debate.argument.points, debate.moves[..count])
  live effects = history.effects(@before, @after)

  <div class="outcome" role="status">
    <h3>{describe(debate, debate.moves[count - 1])}</h3>
    <ul class="links">
      for effect in @effects {
        <li class="is-{effect.status.name}">
          <span class="mark"><StatusIcon status={effect.status}/></span>
          "{title_of(effect.number)} is now {effect.status.name}"
        </li>
      }
      for number in 1..@before.points.size {
        if debate.reply_state_at(@after, number) is some(state)
            and debate.reply_state_at(@before, number) != state {
          <li>"#{number} is now {state.phrase}"</li>
        }
      }
      if @effects.is_empty() { <li class="muted">"No other label changed"</li> }
    </ul>
  </div>
}
