// The people whom a chair can seat or unseat.
import avatar { Avatar }
import ../../../share/debate { Debate }
import ../../../share/typed { isolated }
import ../../../src/chair { Roster }

// `detail` tells apart people who have the same name.
pub data Row { key id: Text, name: Text, detail: Text }

// Someone whose account has been disabled isn't on the roster, but may still have a seat.
pub fn rows_of(debate: Debate, roster: Roster) -> List<Row> {
  current = ([copy roster.me] + roster.others).map(it => Row {
    id: it.id,
    name: it.name,
    detail: isolated(it.email),
  })

  former = debate.seats
    .filter(seat => not current.any(row => row.id == seat.id))
    .map(seat => Row { id: seat.id, name: seat.name, detail: "can't sign in" })
  current + former
}

pub view SeatRow(debate: Debate, row: Row, on.cover) {
  live name = isolated(row.name)
  live is_seated = debate.has_seat(row.id)
  live cover =
    debate.stand_in_for(row.id).map(it => "{it.shown_name()} stands in") else "Name a stand-in"

  <li>
    <Avatar name={row.name}/>
    <div>
      {@name}
      <small>
        if @is_seated { "Has a seat · " } else { "No seat · " }
        <span>{row.detail}</span>
      </small>
      if @is_seated {
        <button
          class="link stand-in"
          aria-label="{@cover} for {@name}, {row.detail}"
          on.click={on.cover()}
        >
          {@cover}
        </button>
      }
    </div>
    if @is_seated {
      <button
        class="ghost small"
        aria-label="Unseat {@name}, {row.detail}"
        on.click={await Server.chair.unseat(debate.id, row.id)}
      >
        "Unseat"
      </button>
    } else {
      <button
        class="small"
        aria-label="Seat {@name}, {row.detail}"
        on.click={await Server.chair.seat(debate.id, row.id)}
      >
        "Seat"
      </button>
    }
  </li>
}
