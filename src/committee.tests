// The people and the debates that scenes start from.
import calls { Edit, Seen }
import time
import server/scenarios { TestClient }
import ../share/debate { Debate }
import ../share/point { Wording }
import ../share/proposal { Line, Proposal, Prose }
import ./account { signed_in }
import ./chair
import ./debates
import ./people { invited }
import ./points

// Scenes start on March 1, 2027.
pub fn march(day: Int) -> time.Date { time.Date.of(2027, 3, day) else panic("that's not in March") }

pub fn proposal_for(title: Line) -> Proposal {
  Proposal {
    title,
    borrower: "Harbor Foods",
    terms: "$2.4m term loan over seven years",
    summary: "A second cold store would double capacity, and is secured on the freehold.",
  }
}

pub fn open_debate(by: TestClient, seats: List<Text>, title: Line = "Cold store") -> Text {
  by.send(Server.chair.open(proposal_for(title), march(10), seats))
}

pub fn post(by: TestClient, debate_id: Str, headline: Line, targets: List<Int>) -> Int {
  by.send(Server.points.post(debate_id, Wording { headline, detail: "" }, targets))
}

pub fn accept(by: TestClient, debate_id: Str, number: Int, rebuttals: List<Int>) {
  by.send(Server.points.accept(debate_id, number, Seen.of(rebuttals)))
}

pub fn contest(by: TestClient, debate_id: Str, number: Int, reason: Line) {
  by.send(Server.points.contest(debate_id, number, reason))
}

// An open debate, in which the chair, Ann and Bo have seats.
pub data Committee { id: Text, chair: TestClient, ann: TestClient, bo: TestClient }

pub fn Committee.new() -> Committee {
  (chair, (ann, ann_id), (bo, bo_id)) = (signed_in("admin"), invited("ann"), invited("bo"))
  Committee { id: open_debate(chair, [ann_id, bo_id]), chair, ann, bo }
}

pub fn Committee.debate(self) -> Debate { @chair.send(Server.debates.get(@id)) }

pub fn Committee.close(self, remarks: Prose = "") {
  @chair.send(Server.chair.close(Seen.of(@debate().progress), remarks))
}

// The id of whoever has a seat under this name.
pub fn Committee.id_of(self, name: Str) -> Text {
  @debate().seats.first_where(seat => seat.name == name)?.id else panic("they have no seat")
}

// Has the chair name, replace or remove a stand-in, from a screen that's up to date.
pub fn Committee.set_stand_in(self, covered: Str, stand_in: Text?) {
  user_id = @id_of(covered)
  change = Edit<Text?>.of(@debate().stand_ins.get(user_id), stand_in.map(name => @id_of(name)))
  _ = @chair.send(Server.chair.set_stand_in(@id, user_id, change))
}

// One letter for each point's status, starting with the proposal's.
pub fn Committee.letters(self) -> Text {
  @debate().argument.statuses.map(status => Text(status.name[..1])).join("")
}
