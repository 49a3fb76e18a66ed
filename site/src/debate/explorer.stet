// The Diagram tab, and the scrolling between a point in the diagram and its card.
import browser
import icons { Icon }
import ../../../share/debate { Debate }
import ../../../share/point { proposal_number }
import ./diagram { Diagram, node_id }
import ./point_card { PointCard, headline_id }

const way_back_id = "way-back"

// How far the page had been scrolled when a point was chosen in the diagram.
data Place { number: Int, top: Int }

// The diagram, with the selected point beside it, or in a narrow window below it.
pub view Explorer(debate: Debate, selected: Int, on.select: Int) {
  live number = if 0 <= selected < debate.argument.points.size { selected } else { proposal_number }
  live reply_states = debate.argument.points.map(point => debate.reply_state(point.number))
  var place: Place? = none

  fn choose(chosen: Int) {
    @place = Place { number: chosen, top: window.scroll_y.to_int_clamped(0, Int.max_value()) }
    on.select(chosen)
    show_card(chosen)
  }

  fn go_back() {
    Window.scroll("html", 0, if @place is some(it) and it.number == @number { it.top } else { 0 })
    Window.focus(node_id(@number))  // This scrolls further if it has to.
  }

  <div class="explorer">
    <Diagram
      argument={debate.argument}
      reply_states={@reply_states}
      selected={@number}
      on.select={choose(value)}
    />
    <button id={way_back_id} class="ghost small" on.click={go_back()}>
      <Icon name={icons.arrow_up}/>"Back to the diagram"
    </button>
    <PointCard key={@number} debate={debate} number={@number}/>
  </div>
}

// The way back is hidden while the card is beside the diagram, and then only the last line acts.
pub fn show_card(number: Int) {
  Window.scroll_to(way_back_id)
  Window.focus(way_back_id)
  Window.scroll_into_view(headline_id(number))
}
