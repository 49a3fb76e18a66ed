// The people that tests start from, and what they do and read through the server's calls.
import calls { Edit, Seen }
import time
import server/scenarios { TestClient }
import ../../share/debate { Debate }
import ../../share/point { Wording }
import ../../share/proposal { Line, Proposal, Prose }
import ../../share/replies { ReplyState }
import ../chair
import ../debates
import ../people { id_of, invited }
import ../points

// Scenes start on March 1, 2027.
pub fn march(day: Int) -> time.Date { time.Date.of(2027, 3, day) else panic("that's not in March") }

pub fn proposal_for(title: Line) -> Proposal {
  Proposal {
    title,
    borrower: "Harbor Foods",
    terms: "$2.4m term loan over seven years",
    summary: "A second cold store would double capacity, and is secured on the freehold.",
  }
}

// `Server.FILE.NAME(…)` makes the call that the page would. A client's `send` sends it and returns
// the result, or fails as it would on the page. `post_call` returns the whole reply.
pub fn open_debate(
  by: TestClient,
  seats: List<Text>,
  title: Line = "Cold store",
  day: Int = 10,
) -> Text {
  by.send(Server.chair.open(proposal_for(title), march(day), seats))
}

pub fn post(
  by: TestClient,
  debate_id: Str,
  headline: Line,
  targets: List<Int>,
  detail: Prose = "",
) -> Int {
  by.send(Server.points.post(debate_id, Wording { headline, detail }, targets))
}

pub fn accept(by: TestClient, debate_id: Str, number: Int, rebuttals: List<Int>) {
  by.send(Server.points.accept(debate_id, number, Seen.of(rebuttals)))
}

pub fn contest(by: TestClient, debate_id: Str, number: Int, reason: Line) {
  by.send(Server.points.contest(debate_id, number, reason))
}

// An open debate. Mei chairs it, and she, Ann, Bo and Cy have seats, in that order.
pub data Committee { id: Text, chair: TestClient, ann: TestClient, bo: TestClient, cy: TestClient }

// `surnames` are in the order of the seats.
pub fn Committee.new(
  proposal: Proposal = proposal_for("Cold store"),
  surnames: List<Text> = ["", "", "", ""],
) -> Committee {
  (chair, _) = invited("Mei {surnames[0]}".trim(), :chair)
  (ann, ann_id) = invited("Ann {surnames[1]}".trim())
  (bo, bo_id) = invited("Bo {surnames[2]}".trim())
  (cy, cy_id) = invited("Cy {surnames[3]}".trim())
  id = chair.send(Server.chair.open(proposal, march(10), [ann_id, bo_id, cy_id]))
  Committee { id, chair, ann, bo, cy }
}

// The same people, in a second debate.
pub fn Committee.in_new_debate(self, title: Line) -> Committee {
  seats = @debate().seats.map(seat => copy seat.id)
  Committee { ..self, id: open_debate(@chair, seats, title: title) }
}

pub fn Committee.debate(self) -> Debate { @chair.send(Server.debates.get(@id)) }

pub fn Committee.close(self, remarks: Prose = "") {
  @chair.send(Server.chair.close(Seen.of(@debate().progress), remarks))
}

// Has the chair name, replace or remove a stand-in, from a screen that's up to date.
pub fn Committee.set_stand_in(self, covered: Str, stand_in: Text?) {
  user_id = id_of(@chair, covered)
  change =
    Edit<Text?>.of(@debate().stand_ins.get(user_id), stand_in.map(name => id_of(@chair, name)))
  _ = @chair.send(Server.chair.set_stand_in(@id, user_id, change))
}

// One letter for each point's status, starting with the proposal's.
pub fn Committee.letters(self) -> Text {
  @debate().argument.statuses.map(status => Text(status.name[..1])).join("")
}

// How #1 and #2 have been left.
pub fn Committee.states(self) -> (ReplyState?, ReplyState?) {
  argument = @debate().argument
  (replies.state_of(argument, 1), replies.state_of(argument, 2))
}

// Each stand-in and the person covered, in alphabetical order.
pub fn Committee.pairs(self) -> List<Text> {
  debate = @debate()
  debate.stand_ins
    .map((covered, stand_in) => "{name_of(debate, stand_in)} for {name_of(debate, covered)}")
    .sorted()
}

fn name_of(debate: Debate, id: Str) -> Text {
  debate.seats.first_where(seat => seat.id == id)?.name else "someone with no seat"
}
