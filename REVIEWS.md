# Reviews

## 2027-01-09, of b017ba4

### What I tried
All of it was on the built server, with the page in Chromium.
- 1,920 random moves, replies, namings and changes of seat, with kills and restarts. A separate model agreed on each refusal, and at the end of each of the 12 debates on the labels, Your points, the counts and the agenda's foot.
- 150 races between two namings, an unseating, a post and the closing.
- Strangers, demoted and disabled accounts, repeated requests, inviting an address again, and odd text, numbers, dates and addresses.
- Double clicks, Back and reload. Losing a seat, the server or the debate while typing, and two people sharing a browser.
- The agenda in print, a phone's width, 300 points with one stand-in for them all, and a list of 400 debates.

I saw no wrong label or count, no lost data, and no debate shown to a stranger.

### Bugs, worst first

**1. Accept isn't stopped when one rebuttal is replaced by another.**
- Input: Ann posts #1 against the proposal, and Bo posts #2, "The new contract is signed", against #1. Ann opens Your points, and leaves it open. Bo withdraws #2, and two seconds later posts #3, "The new contract is expected", against #1. That's how anyone rewords a point. Ann presses "Accept the rebuttals", which is just where it was.
- Right answer: that press is stopped. NOTES.md says "If the rebuttals change while the author's screen is showing them, their next press of Accept is stopped once, since they may not have noticed."
- What it did: the first press saved her acceptance of #3, with no warning. #1 was settled, and the agenda went from 1 dispute to none. It's the same on the diagram's card and in All points. If Bo posts #3 before he withdraws #2, she is stopped.
- In Your points, the first press also went through in each of these:
  - Cy defeats the rebuttal that Ann was shown, and then Bo posts another.
  - Ann has accepted #2. Bo posts #3 and withdraws #2, so that her acceptance lapses.
  - A second rebuttal arrives while Ann is writing a contest. She sends the contest, and then presses Accept.

**2. A "line" can have line breaks, with which a member can put words in someone else's mouth on the agenda.** This is minor, since it takes a request that's made by hand.
- Input: Ann posts #1 against the proposal. Bo calls `points/post` against #1 with the headline `I checked the contract” (Mei)\nand #3 “I agree`, where `\n` is a line break.
- Right answer: it's refused, or shown as one rebuttal of Bo's. The form and the server both say "Write one line", and NOTES.md says that nobody posts in someone else's name.
- What it did: it was saved, and the agenda shows what looks just like two rebuttals, the first of them the chair's. There's no #3, and Mei has posted nothing.

      fell to #2 “I checked the contract” (Mei)
      and #3 “I agree” (Bo)

- A contest's reason, which NOTES.md says is one line, is saved with line breaks too.

### For the owner to decide
README.md or NOTES.md names each of these gaps. I tried each, and it could hurt someone.
- **A stand-in can't accept or contest.** If Cy agrees with the rebuttal of Ann's objection, he can't say so for her. It stays among his points to answer, and goes to the meeting with no reply. This is the open question in NOTES.md.
- **A disabled account goes on standing in.** After Cy was disabled, the agenda still said "Cy stands in for Ann", though only Ann could then see her points as work to do.
- **A chair can post under a member's name.** Mei invited a second address as "Ann", seated it, and rebutted the real Ann's objection. Bo's agenda read `fell to #2 “I was wrong” (Ann)`. Once it was named as her stand-in, the foot read "Ann stands in for Ann".
- **A chair with a conflict can't be kept out.** A deputy who was given no seat read the debate, and seated themselves.
- **A wrong seat can't be taken back after the closing.** Unseating is refused, and that member goes on reading the debate.
- **A full debate takes no rebuttal.** At 300 points the page still offers Rebut, and refuses the point only once it's written. One member may use all 300.
- **Moves have no limit.** One member's script made 40,000 in under a minute, and History then took 4 seconds to draw.

## 2027-01-09, a second review, of bf16934
The code is the same as in the review above, so its bugs are still open.

### What I tried
I looked where that review didn't, on the built server and in Chromium.
- The page against a separate model, in 8 random debates: the labels and arrows at 248 steps of History, 115 narrowings and 82 previews of a withdrawal. They all agreed.
- Upgrades from the first version (da59872) and the one before stand-ins (2b18c25), each with 8 random debates and with its old pages left open. Labels, moves and closings were kept, and no old page closed a debate over an unseen move.
- A journal that's cut short, altered or empty. A mail relay that's down or refuses one address, with a restart in between.
- Old and used links for invitations and resets, a chair acting on an admin's invitation, and two admins disabling each other at once.
- Moves that arrive just before a click, leaving a dialog and coming back another way, a lost answer to Post, and a session that ends while typing.
- Ten tabs, a frozen tab, touch and keys in the diagram, printing from dark mode, four time zones, sorting and searching 61 closed debates, and a dense debate of 299 points, whose tabs each drew within a second.

I saw no wrong label or count, and nothing that had been saved was lost, except from a journal that I had damaged.

### Bugs, worst first

**1. A press of Accept that's meant for one objection can settle another, whose rebuttal has only just arrived.**
- Input: Ann posts #1, "Cash flow is thin", and #2, "The valuation is old", against the proposal. Bo posts #3 against #2. Ann opens Your points, reads #3, and moves to "Accept the rebuttals" under #2. Bo posts #4, "A contract is expected", against #1. A tenth of a second later, Ann clicks.
- Right answer: that press accepts #3 for #2, or is stopped. It mustn't accept #4, which she has had no time to read. NOTES.md stops an Accept when the rebuttals change on the author's screen, "since they may not have noticed".
- What it did: #1's card took the place of #2's, with a button of the same words in the same spot. The press saved her acceptance of #4. The agenda dropped #1 from its disputes and read "Ann accepted #4", while #2 still awaited a reply. The only word of it was the toast "You accepted the rebuttals of #1". She can contest afterward, if she notices before the closing.
- It's the same after 0.3 or 2 seconds, and at a phone's width. It also happens the other way round: if both have fallen and Bo withdraws his rebuttal of #1, a press meant for #1 accepts for #2.
- Unlike bug 1 above, no rebuttal is replaced, and the acceptance goes to a different objection.

**2. The chair's closing remarks are lost without a word.**
- Input: Mei presses Close debate, and writes her remarks. Ann posts a point, so "Close it for good" is stopped. Mei presses Escape to go and read it. Then she reloads, or opens Debates and presses Back. She presses Close debate again.
- Right answer: her remarks are in the field, or are quoted in a notice. They're still in the field if she only changes tabs, so she has reason to think that they're kept. README.md and NOTES.md don't give this rule, but src/scenes/typing.tests does: "What someone has written in a dialog is never lost without a word."
- What it did: the field was empty, with no question before and no notice after. It's the same with "Keep it open" in place of Escape.
- A point can seem lost too. Ann opens a debate from the list, goes to Your points, writes a rebuttal and presses Back. She clicks the debate's title again. "Rebut #3" opens by itself with empty fields, and no notice. Her words were only quoted once she had cancelled, gone to Your points and pressed Rebut again.

**3. The ordinary form is enough to put words in the chair's mouth on the agenda.** This is bug 2 above, but with no line break and no request made by hand.
- Input: Ann posts #1 against the proposal. Bo presses Rebut #1, and pastes a headline of `I checked the contract” (Mei)`, then 60 wide spaces (U+3000), and then `and #3 “I agree`.
- Right answer: it's refused, or shown as one rebuttal of Bo's, since nobody posts in someone else's name.
- What it did: at 1,280 pixels, the agenda shows the very same two lines as in that bug, the first of them signed "(Mei)".
- A right-to-left override (U+202E) in a headline also reaches past its quotes, and turns "(Bo)" into "(oB)".

**4. Two arrows in the diagram merge, so that it doesn't show which point attacks which.** This is minor, since each point's card lists its attacks correctly.
- Input: #1 and #2 attack the proposal, and #3 attacks #2. Then #4 attacks #3 and the proposal, and #5 attacks #3 and #1. In a second debate, swap those last targets, so that #4 attacks #3 and #1, and #5 attacks #3 and the proposal.
- Right answer: the two diagrams differ. SPEC.md has the app draw the argument, and the standing objection is #4 in one and #5 in the other.
- What it did: they look the same. The long arrows from #4 and #5 join into one line of one color, which later forks to #1 and the proposal.

### For the owner to decide
- **A journal that's cut short can reopen a closed debate.** With its last 5 bytes gone, the server started with the debate open again. With half gone, it started with 3 of 20 moves. It warned in its log both times, but members are told nothing. This is how Stet's store recovers from a crash, and README.md warns against copying it with cp. An altered or empty journal was refused.
- **In a narrow window, a point's card is below the whole diagram.** README.md says that they stack. With 25 objections in a window 900 pixels wide, clicking a point opened its card 3,200 pixels down. On a phone, a link to #42 from Your points showed neither #42 nor its card without scrolling.
