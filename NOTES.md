# Notes

## Open questions
The brief is silent on these. Each says what the app does today.

- **Is the proposal a point?** It's labeled like one, and a point that attacks it is an *objection*. It attacks nothing, and can't be withdrawn. Its label isn't a vote: the committee still decides.
- **Who says what a point attacks?** Only its author, who can add or drop an attack later. Otherwise a point could only attack earlier ones, and nothing would ever be undecided.
- **What's an unresolved dispute?** An objection that's still standing, or a group of undecided points that are joined by attacks (a *deadlock*).
- **Is there one chair?** Chair is a role, so there can be a deputy, and any chair can run any debate. So a member can be kept out of a debate, but a chair or an admin can't.
- **May one member use up a debate?** Its 300 points are shared, and withdrawn ones count. Whoever posts the last has an objection that no new point can rebut, and the chair can only open another debate. Each member could have a share instead.
- **Is there a limit on moves?** There's none on adding and dropping attacks. A member's script can make 100,000 moves in half a minute, and then the debate is 7 MB to read and its history takes 9 seconds to draw. The chair can unseat them, but the moves stay.
- **May two people have the same name?** They may, and only a chair sees their addresses. So members can't tell their points apart, and a chair could invite an address of their own under a member's name. Names could be made unique instead.
- **Can someone be shut out of a closed debate?** Its seats are fixed with everything else, so someone who was seated by mistake can read it until their whole account is disabled.

## Rules that always hold

### Who may see and do what
- A **visitor** sees only the sign-in form. Nobody gets an account without being invited.
- A **member** sees the debates that they have a seat in, and can't tell that there are others. There they post points, mark what their own points attack, and withdraw their own points.
- A **chair** sees every debate. Only a chair opens a debate, gives out its seats, moves its meeting or closes it. A chair needs a seat to post, like anyone else, and gets one in each debate that they open. Chairs invite and disable members.
- An **admin** is a chair who also gives out roles.

### Labels
- A point stands when all its attackers are defeated, so one that nobody attacks stands.
- A point is defeated when any of its attackers stands.
- Any other point is undecided. Nobody wins a circle of attacks by being first, or last.
- The order that the points arrived in makes no difference to any label.
- A withdrawn point attacks nothing.

### The record
- Nobody posts in someone else's name, or without a seat. Nobody opens or closes a debate in someone else's name either, and those names and times never change.
- Only its author can withdraw a point or change what it attacks. Not even the chair can.
- A point is never reworded or deleted, and a withdrawal is final.
- A point only attacks the proposal or other points of its own debate.
- A proposal is never reworded or deleted, since people argue against its very words. To correct one, close its debate and open another.
- Every change to a point is in the debate's history, which has nothing else in it and is never rewritten. Replaying it ends at the debate as it is.
- Nothing changes after the chair closes a debate, even from an old screen. It can't be reopened.
- The chair never closes a debate over a move that was made after they opened its page, without first being shown that move.

## Other rules
- A meeting can't be set for a day that has passed everywhere on Earth. A debate stays open past its meeting day, until the chair closes it.
- On the form for a new debate, nobody has a seat until the chair ticks them.
- A member who loses their seat can no longer see the debate, and their points stay in it.
- Inviting an address again can correct its name, but not while it has a seat in an open debate. Deleting an invitation gives up those seats. A closed debate keeps the names that it had.
- Everyone who can see a debate can read its agenda, and not only the chair.
- A point may attack nothing, or another of its author's own. A withdrawn point can't be newly attacked.
- A debate has room for 300 points, withdrawn ones included, and a point for 12 attacks. A line has up to 140 characters, and longer text up to 5,000.
- Nobody is mailed about a debate. The only mail is for invitations and passwords.
