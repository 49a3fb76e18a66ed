# Reviews

## 2027-01-09, of b017ba4

### What I tried
All of it was on the built server, with the page in Chromium.
- 1,920 random moves, replies, namings and changes of seat, with kills and restarts. A separate model agreed on each refusal, and at the end of each of the 12 debates on the labels, Your points, the counts and the agenda's foot.
- 150 races between two namings, an unseating, a post and the closing.
- Strangers, demoted and disabled accounts, repeated requests, inviting an address again, and odd text, numbers, dates and addresses.
- Double clicks, Back and reload. Losing a seat, the server or the debate while typing, and two people sharing a browser.
- The agenda in print, a phone's width, 300 points with one stand-in for them all, and a list of 400 debates.

I saw no wrong label or count, no lost data, and no debate shown to a stranger.

### Bugs, worst first

**1. Accept isn't stopped when one rebuttal is replaced by another.**
- Input: Ann posts #1 against the proposal, and Bo posts #2, "The new contract is signed", against #1. Ann opens Your points, and leaves it open. Bo withdraws #2, and two seconds later posts #3, "The new contract is expected", against #1. That's how anyone rewords a point. Ann presses "Accept the rebuttals", which is just where it was.
- Right answer: that press is stopped. NOTES.md says "If the rebuttals change while the author's screen is showing them, their next press of Accept is stopped once, since they may not have noticed."
- What it did: the first press saved her acceptance of #3, with no warning. #1 was settled, and the agenda went from 1 dispute to none. It's the same on the diagram's card and in All points. If Bo posts #3 before he withdraws #2, she is stopped.
- In Your points, the first press also went through in each of these:
  - Cy defeats the rebuttal that Ann was shown, and then Bo posts another.
  - Ann has accepted #2. Bo posts #3 and withdraws #2, so that her acceptance lapses.
  - A second rebuttal arrives while Ann is writing a contest. She sends the contest, and then presses Accept.

**2. A "line" can have line breaks, with which a member can put words in someone else's mouth on the agenda.** This is minor, since it takes a request that's made by hand.
- Input: Ann posts #1 against the proposal. Bo calls `points/post` against #1 with the headline `I checked the contract” (Mei)\nand #3 “I agree`, where `\n` is a line break.
- Right answer: it's refused, or shown as one rebuttal of Bo's. The form and the server both say "Write one line", and NOTES.md says that nobody posts in someone else's name.
- What it did: it was saved, and the agenda shows what looks just like two rebuttals, the first of them the chair's. There's no #3, and Mei has posted nothing.

      fell to #2 “I checked the contract” (Mei)
      and #3 “I agree” (Bo)

- A contest's reason, which NOTES.md says is one line, is saved with line breaks too.

### For the owner to decide
README.md or NOTES.md names each of these gaps. I tried each, and it could hurt someone.
- **A stand-in can't accept or contest.** If Cy agrees with the rebuttal of Ann's objection, he can't say so for her. It stays among his points to answer, and goes to the meeting with no reply. This is the open question in NOTES.md.
- **A disabled account goes on standing in.** After Cy was disabled, the agenda still said "Cy stands in for Ann", though only Ann could then see her points as work to do.
- **A chair can post under a member's name.** Mei invited a second address as "Ann", seated it, and rebutted the real Ann's objection. Bo's agenda read `fell to #2 “I was wrong” (Ann)`. Once it was named as her stand-in, the foot read "Ann stands in for Ann".
- **A chair with a conflict can't be kept out.** A deputy who was given no seat read the debate, and seated themselves.
- **A wrong seat can't be taken back after the closing.** Unseating is refused, and that member goes on reading the debate.
- **A full debate takes no rebuttal.** At 300 points the page still offers Rebut, and refuses the point only once it's written. One member may use all 300.
- **Moves have no limit.** One member's script made 40,000 in under a minute, and History then took 4 seconds to draw.
