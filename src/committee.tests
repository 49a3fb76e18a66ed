// The people and the debates that scenes start from.
import time
import server/scenarios { TestClient }
import ../share/proposal { Line, Proposal }
import ./chair

// Scenes start on March 1, 2027.
pub fn march(day: Int) -> time.Date { time.Date.of(2027, 3, day) else panic("that's not in March") }

pub fn proposal(title: Line) -> Proposal {
  Proposal {
    title,
    borrower: "Harbor Foods",
    terms: "$2.4m term loan over seven years",
    summary: "A second cold store would double capacity, and is secured on the freehold.",
  }
}

pub fn open_debate(by: TestClient, seats: List<Text>, title: Line = "Cold store") -> Text {
  by.send(Server.chair.open(proposal(title), march(10), seats))
}
