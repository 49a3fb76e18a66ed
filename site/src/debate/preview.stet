// What a move would do to the labels, worked out by the same code that the server uses.
import ../../../share/debate { Debate }
import ../../../share/history { Effect }
import ./parts { StatusIcon }
import ./phrases { title_of }

pub view Preview(debate: Debate, effects: [Effect]) {
  <div class="inset preview" role="status">
    <h4>"What this would change"</h4>
    if effects.is_empty() { <p class="muted">"No other label would change."</p> }
    <ul class="links">
      for effect in effects {
        <li class="is-{effect.status.name}">
          <span class="mark"><StatusIcon status={effect.status}/></span>
          <span>"{title_of(effect.number)} would be {effect.status.name}"</span>
          <small>{debate.argument.points[effect.number].shown_headline()}</small>
        </li>
      }
    </ul>
  </div>
}
