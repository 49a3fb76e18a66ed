# Notes

## Open questions
There are none.

## Rules that always hold

### Who may see and do what
- A **visitor** sees only the sign-in form. Nobody gets an account without being invited.
- A **member** sees the debates that they have a seat in, and can't tell that there are others. There they post points, mark what their own points attack, withdraw their own points, and reply for their own objections.
- A **chair** sees every debate, so a member can be kept out of one, but a chair or an admin can't. It's a role, so there can be a deputy, and any chair can run any debate. Only a chair opens a debate, gives out its seats, names its stand-ins, moves its meeting or closes it. A chair needs a seat to post, like anyone else, and gets one in each debate that they open. Chairs invite and disable members.
- An **admin** is a chair who also gives out roles.

### Labels
- The proposal is labeled like a point, and a point that attacks it is an *objection*. It attacks nothing, and can't be withdrawn. Its label isn't a vote: the committee still decides.
- A point stands when all its attackers are defeated, so one that nobody attacks stands.
- A point is defeated when any of its attackers stands.
- Any other point is undecided. Nobody wins a circle of attacks by being first, or last.
- The order that the points arrived in makes no difference to any label.
- A withdrawn point attacks nothing.
- No reply changes any label.

### Replies and the agenda
- The author of a defeated objection can **accept** its *rebuttals*, which are its standing attackers, or **contest** them with a reason of one line. No other point takes a reply.
- Only its author replies for an objection, from a seat, and never after the closing, even from an old screen.
- An author only accepts the objection and the rebuttals that they were asked to confirm. Accept always asks, quoting each one's number and headline, and only confirming saves anything. A double click never confirms.
- If the rebuttals are no longer those first quoted, confirming saves nothing, says so, and asks about the current ones.
- A defeated objection is **settled** if its latest reply is an acceptance, and every rebuttal accepted still stands and attacks it. It's **contested** if its latest reply is a contest. Otherwise it's **awaiting a reply**.
- While a point isn't a defeated objection, its reply is kept but counts for nothing. Unseating its author removes no reply.
- An *unresolved dispute* is an objection that's standing, contested or awaiting a reply, or a group of undecided points that are joined by attacks (a *deadlock*).
- So a defeated objection stays on the agenda unless its own author has accepted rebuttals that all still stand against it.
- The exception is a debate that was closed before there were replies. It keeps the agenda and the counts that it had, with every defeated objection settled in writing, and shows no replies.
- Reasons are as private as points.

### Stand-ins
- Only a chair names, replaces or removes a **stand-in**, and only while the debate is open. Each person has one at most, and one person may stand in for several.
- A stand-in is always someone other than the person covered, and both have seats in that debate.
- Cover ends when either person loses their seat, and a new seat doesn't bring it back.
- Cover isn't passed on to a stand-in's own stand-in.
- Naming or removing a stand-in isn't a move, and changes no label and no dispute.
- A stand-in is shown just the points that the person covered still needs to answer, and those are added to their own count. That person's list and count stay as they were.
- A stand-in gains no right over that person's points, so they can't accept or contest. They only rebut, in their own name.

### The record
- Nobody posts in someone else's name, or without a seat. Nobody opens or closes a debate in someone else's name either, and those names and times never change.
- Only its author can withdraw a point or change what it attacks. Not even the chair can. An attack can be added or dropped later, which is how circles come about.
- A point is never reworded or deleted, and a withdrawal is final.
- A point only attacks the proposal or other points of its own debate.
- A proposal is never reworded or deleted, since people argue against its very words. To correct one, close its debate and open another.
- Every change to a point, which includes each reply, is in the debate's history, which has nothing else in it and is never rewritten. Replaying it ends at the debate as it is.
- Nothing changes after the chair closes a debate, even from an old screen. It can't be reopened.
- A chair never closes a debate over a move that their screen hadn't shown.
- A server whose saved debates break the record's rules refuses to start, and says so.

### What people type
- Nothing that someone types can pass for someone else's point. On screen and in print, each rebuttal is one item, with its real number and author first, in a box that starts further left than its words can.
- Nobody's words reorder the text around them, on any screen.
- A new headline, contest's reason, title, borrower, terms or name is refused if it has any kind of line break, or a NUL. Those that were saved earlier still work, and are shown with a space in its place.
- A point or closing remarks that someone is writing are never lost without a word. When they return to that dialog in the same browser tab, by any route, the words are in the fields or quoted in a notice. That ends once they send them, press Cancel or agree to discard them.
- Unsent words never appear in another debate, or to another account.

## Other rules
- A meeting can't be set for a day that has passed everywhere on Earth. A debate stays open past its meeting day, until the chair closes it.
- On the form for a new debate, nobody has a seat until the chair ticks them.
- A member who loses their seat can no longer see the debate, and their points stay in it.
- Inviting an address again can correct its name, but not while it has a seat in an open debate. Deleting an invitation gives up those seats. A closed debate keeps the names that it had.
- A closed debate's seats are fixed, so someone who was seated by mistake can read it until their account is disabled.
- Two people may have the same name, and only a chair sees their addresses.
- Everyone who can see a debate can read its agenda, and not only the chair. It has the standing objections, the deadlocks, the contested objections and then those awaiting a reply. Objections of one kind go by number.
- The latest reply replaces any earlier one, and an identical repeat changes nothing. A repeat is still refused whenever a first reply would be.
- What Accept quotes doesn't change while its question is open. If the objection stands again meanwhile, its author is told when they confirm.
- A settled or contested objection isn't among its author's points to answer. Once a debate is closed, one that was awaiting a reply is shown as having no reply.
- The closing dialog names the authors whose replies are awaited, and the chair may close anyway. It lists every move, newest first, and marks those made since the page was opened.
- The diagram can be narrowed to one point and whatever attacks that, directly or through others. That leaves out withdrawn attackers, and changes no label.
- At any width, choosing a point in the diagram, or by a link, brings its card into view. Where the card is below the diagram, "Back to the diagram" returns to the same place, or after a link to that point. Other people's moves never scroll the page. History has no cards, and a click there still only goes to that point's posting.
- Your points has the reader's own points to answer first, and then a section for each person covered. Those, and the stand-ins at the foot of the agenda, go in the order in which the people covered were seated.
- Two people may stand in for each other. A disabled account keeps its seat, and so its cover either way, while deleting an invitation ends both. A closed debate goes on showing the stand-ins that it had.
- A stand-in isn't replaced or removed from a screen that shows an old one.
- The list of debates gives every reader the count of disputes, unless there are none. It says how many of their points to answer are theirs as a stand-in.
- On the agenda, at any width and in print, a failed rebuttal or a settled objection has a whole row for its headline, with "fell to" beneath it.
- A point may attack nothing, or another of its author's own. A withdrawn point can't be newly attacked.
- A debate has room for 300 points, withdrawn ones included, and one member may use them all. Replies use none of them. A point has room for 12 attacks. A line has up to 140 characters, and longer text up to 5,000.
- A name or a line is saved as it was typed, but shown without any overrides or other embedded controls of direction. Right-to-left scripts still read from right to left.
- A contest's reason is kept just as an unsent point is. "Keep it open" isn't a Cancel, and keeps the closing remarks. Each button that starts a point, such as Rebut #2, has a draft of its own, which includes what it attacks.
- While a draft's dialog is closed, it's quoted above its debate, where it can be discarded. That isn't printed.
- There's no limit on moves.
- Nobody is mailed about a debate. The only mail is for invitations and passwords.
