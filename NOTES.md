# Notes

## Rules that always hold

### Who may see and do what
- A **visitor** sees only the sign-in form. Nobody gets an account without being invited.
- A **member** sees the debates that they have a seat in, and can't tell that there are others. A contest's reason is as private as a point.
- A **chair** sees every debate, and can run any of them. It's a role, so there can be a deputy. Only a chair opens a debate, gives out its seats, names its stand-ins, moves its meeting or closes it. Chairs invite and disable members.
- An **admin** is a chair who also gives out roles.
- Anyone with a seat can post, and nobody can without one, even a chair.
- Only a point's author, from a seat, withdraws it, changes what it attacks or replies for it. Not even a chair or a stand-in can.

### Labels
- A point stands when all its attackers are defeated, so one that nobody attacks stands. It's defeated when any of its attackers stands, and otherwise it's undecided.
- No label depends on the order that the points arrived in, or on any reply. So nobody wins a circle of attacks by being first, or last.
- The proposal is labeled like a point, and a point that attacks it is an *objection*. The proposal attacks nothing, and can't be withdrawn.
- A withdrawn point attacks nothing.

### Replies and the agenda
- The author of a defeated objection can **accept** its *rebuttals*, which are its standing attackers, or **contest** them with a reason of one line. No other point takes a reply.
- An author only accepts what they were asked to confirm. Accept quotes the number and headline of the objection and of each rebuttal, and that quote doesn't change by itself. Only confirming saves anything, and a double click never confirms. If the rebuttals have changed meanwhile, confirming saves nothing, says so, and asks about the current ones. If the objection stands again, it says that.
- A defeated objection is **settled** if its latest reply is an acceptance, and every rebuttal accepted still stands and attacks it. It's **contested** if its latest reply is a contest. Otherwise it's **awaiting a reply**, which a closed debate shows as having no reply.
- While a point isn't a defeated objection, its reply is kept but counts for nothing.
- The agenda's *unresolved disputes* are the objections that are standing, contested or awaiting a reply, and each group of undecided points that are joined by attacks (a *deadlock*). So a defeated objection stays on it unless its own author has accepted rebuttals that all still stand against it.
- The exception is a debate that was closed before there were replies. It lists every defeated objection as settled in writing, counts none of them as a dispute, and shows no replies.

### Stand-ins
- A **stand-in** is someone other than the person covered, and both have seats in that debate. Each person has one at most, and one person may stand in for several.
- Cover ends when either person loses their seat, and a new seat doesn't bring it back.
- A stand-in is shown just the points that the person covered still needs to answer, which then count for them both. They rebut in their own name, and cover isn't passed on to their own stand-in.
- Naming or removing a stand-in isn't a move, and changes no label and no dispute.

### The record
- Nobody posts in someone else's name, or opens or closes a debate in it. Those names, and their times, never change.
- No proposal or point is ever reworded or deleted, and a withdrawal is final.
- A point only attacks the proposal or other points of its own debate.
- Every change to a point, which includes each reply, is a *move* in the debate's history. That has nothing else in it and is never rewritten, and replaying it ends at the debate as it is.
- A chair never closes a debate over a move that their screen hadn't shown. The closing dialog lists every move, newest first, and marks those made since the page was opened. It also names the authors whose replies are awaited, and the chair may close anyway.
- Nothing in a closed debate changes, even from an old screen, so it keeps its seats, names and stand-ins. It can't be reopened.
- A server whose saved debates break these rules refuses to start, and says so.

### What people type
- Nothing that someone types can pass for someone else's point. On screen and in print, each rebuttal is one item, with its real number and author first, in a box that starts further left than its words can.
- Nobody's words reorder the text around them, on any screen. A name or a line is saved as it was typed, and shown in its script's own direction, without any embedded controls of direction.
- A new headline, contest's reason, title, borrower, terms or name is refused if it has any kind of line break, or a NUL. One that an earlier version saved is shown with a space in its place.
- An unsent point, contest's reason or closing remarks are never lost without a word, and never appear in another debate or to another account. When their writer returns to that dialog in the same browser tab, by any route, the words are in its fields or quoted in a notice. While it's closed, they're quoted above the debate, though not in print. That ends once they're sent, canceled or discarded, and "Keep it open" isn't a Cancel. Each button that starts a point, such as Rebut #2, has a draft of its own, which includes what it attacks.

## Other rules

### Seats and meetings
- A meeting can't be set for a day that has passed everywhere on Earth. A debate stays open past its meeting day, until a chair closes it.
- A chair gets a seat in each debate that they open. Nobody else has one until the chair ticks them.
- When someone loses their seat, their points and replies stay in the debate.
- Inviting an address again can correct its name, but not while it has a seat in an open debate.
- Deleting an invitation gives up its seats in open debates. A disabled account keeps its seats, and so its cover either way.
- Two people may stand in for each other.
- Nobody is mailed about a debate. The only mail is for invitations and passwords.

### Moves
- A point may attack nothing, or another of its author's own. A withdrawn point can't be newly attacked.
- An attack can be added or dropped later, which is how circles come about.
- The latest reply replaces any earlier one, and an identical repeat changes nothing. A repeat is refused whenever a first reply would be.

### Screens
- The list of debates gives every reader the count of disputes, unless there are none. It says how many of their points to answer are theirs as a stand-in.
- Narrowing the diagram keeps whatever attacks a point directly or through others. It leaves out withdrawn attackers, and changes no label.
- At any width, choosing a point in the Diagram tab, or by a link, brings its card into view. Where the card is below the diagram, "Back to the diagram" returns to the same place, or after a link to that point. Other people's moves never scroll the page.
- Your points has the reader's own points to answer first, and then a section for each person covered. Those, and the stand-ins at the foot of the agenda, go in the order in which the people covered were seated.
- Everyone who can see a debate can read its agenda. It has the standing objections, the deadlocks, the contested objections and then those awaiting a reply.
- On the agenda, at any width and in print, a failed rebuttal or a settled objection has a whole row for its headline, with "fell to" beneath it.
