// Every point in the order that it arrived, for reading the debate through.
import ../../../share/argument { Status }
import ../../../share/debate { Debate }
import ./point_card { PointCard }
import ./search { matches }

pub view PointList(debate: Debate) {
  var only: Status? = none
  var search = ""
  live shown = debate.argument.points.filter(point => {
    has_status = @only is not some(status) or debate.argument.all_that_are(status).has(point.number)
    has_status and matches(point, @search)
  })

  <div class="stack reading">
    <div class="row">
      <div class="segmented filters" role="group" aria-label="Show">
        <button aria-pressed={@only is none} on.click={@only = none}>"All"</button>
        for status in Status.all key status {
          <button aria-pressed={@only == status} on.click={@only = status}>
            "{status.title} {debate.argument.all_that_are(status).size}"
          </button>
        }
      </div>
      <input
        class="search"
        type="search"
        aria-label="Search"
        placeholder="Search"
        value={edit @search}
      />
    </div>
    for point in @shown { <PointCard debate={debate} number={point.number}/> }
    if @shown.is_empty() { <p class="empty">"No point matches that."</p> }
  </div>
}
