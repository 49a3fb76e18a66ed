# Objections Still Standing

A credit committee debates a proposal in writing before it meets. Members post points and mark what they attack, and the app labels each point as standing, defeated or undecided.

- The **diagram** draws the whole argument, and follows other people's moves as they're made. It can be narrowed to one point and whatever attacks that.
- **Your points** shows a member what has fallen, to what, and what they'd have to rebut.
- An objector has the **right of reply**. When their objection is defeated they accept the rebuttals or contest them, and only an acceptance settles it.
- A chair can name a **stand-in** for an absent member, in Seats and date. That member's points to answer then show in the stand-in's Your points too.
- The **agenda** lists the standing objections, the deadlocks, and the objections that are contested or awaiting a reply, ready to print.
- The **history** replays the debate a move at a time.
- Before you post, add an attack or withdraw, you see which labels would change.

## Limits
- A debate has room for 300 points, withdrawn ones included, and one member can use them all. No new point can then rebut their last, and the chair can only open another debate. Replies use none of them.
- There's no limit on moves. A member's script can make 100,000 in about a minute, and then the history takes over 10 seconds to draw. The chair can unseat them, but the moves stay.
- Two people can have the same name, and only a chair sees their addresses. So members can't tell their points apart, and a chair could invite an address of their own under a member's name.
- A chair or an admin can read and run every debate, even one in which they have a conflict.
- A closed debate's seats are fixed, so someone who was seated by mistake can read it until their account is disabled.
- A proposal can't be reworded or withdrawn, and only a point's author says what it attacks.
- A stand-in rebuts in their own name, and can't accept, contest or withdraw for the person covered.

## Starting it
It needs Stet, and Node 22.15 or later.

    ADMIN_NAME="Mei Tanaka" ADMIN_EMAIL=mei@example.com ADMIN_PASSWORD=… stet run --watch

Sign in at http://127.0.0.1:8081, invite the committee under People, and open a debate. `stet run` prints each invitation's link in the terminal. A built server can't invite anyone until mail is set up (below), or `SMTP=log` has it print the links too. The server also starts with no settings, but then nobody can sign in. Admins give out roles, and can demote or disable each other.

`stet prove` checks the proofs, and `stet test --scripts` runs the tests. The tests of clicking in the diagram, of scrolling a long list of moves, and of the agenda's layout and a phone's, only run with `--browser`.

## What's proved
- **The labels.** A point stands exactly when all its attackers are defeated, and is defeated exactly when one stands. A point is only decided if every way of following that rule agrees, and putting the points in another order changes no label. Nor does any reply.
- **Reading a debate.** The server's answer has every saved point of that debate and no other, each with its own words, author, label, attackers and latest reply, and the whole saved history. Its proposal, meeting day, seats, stand-ins and closing are the saved ones, and so is whether it was closed before there were replies.
- **What a member has to answer.** The list has each of their defeated or undecided points once, except for settled or contested objections, and no other. Those are in a second list, each once and with exactly its standing attackers. Each names exactly its standing attackers and its undecided ones, and at least one of those. A new point that attacked all that's named would have it stand again, though the limits may not leave room to post one. Defeated attackers are only named when rebutting the standing and undecided ones wouldn't be enough, and then more of them may be named than are needed. Just which ones, and the list's order, are only tested.
- **Stand-ins.**
  - For every mutation, only a chair changes a debate's stand-ins, none is the person covered, and both have seats in that debate.
  - A chair's naming, replacing or removing of one is accepted exactly when NOTES.md allows it, and changes that one person's stand-in and nothing else in any debate. It adds no move, and every reader gets the same points, labels and replies as before, and so the same disputes.
  - A new debate has none. Unseating someone ends just the cover that they gave or had, and seating someone brings none back.
  - A reader covers exactly the seated people whose stand-in they are, so cover isn't passed on. Their count, for the tab and for the list, is their own plus each of those people's.
  - The order of the sections, the agenda's foot, the refusal of a change from an old screen, and that deleting an invitation leaves other people's cover alone, are only tested.
- **Defeated objections.** Each is settled, contested or awaiting a reply just as NOTES.md says, and no other point is any of those. An objection that isn't withdrawn is only ever off the agenda if its latest reply accepts rebuttals that all still stand against it. The exception is a debate that was closed before there were replies, whose defeated objections are all listed as settled. Closing a debate today never makes it one of those.
- **The agenda.** It has exactly the standing objections, the contested ones, those awaiting a reply and the settled ones, each kind by number. Each undecided point, other than the proposal, is in exactly one deadlock, with just the undecided points that attacks join it to. Deadlocks over an objection are marked, and come first. The agenda is never empty unless the proposal stands. Which of a deadlock's points are in the circle, and which are only waiting, is only tested, and so are the order of the kinds and the count of disputes.
- **The record,** for every mutation, including any that's added later.
  - Only a chair opens, changes or closes a debate, and nothing in a closed debate changes.
  - A debate names just who opened and closed it, and when. A seat keeps the name that its holder had, and a point has the name on its author's seat. Nobody is renamed or deleted while they have a seat in an open debate.
  - Only a point's author, who has a seat, posts it, withdraws it, changes its attacks or replies for it. Only an objection gets a reply, and that changes nothing else about any point.
  - No proposal or point is reworded or deleted, and no withdrawal is undone.
  - A new attack is on the proposal, or on another point of the same debate that isn't withdrawn. No debate goes over 300 points, and no point over 12 attacks.
- **The history,** for every mutation too. Each change to a point, such as a reply, adds one move, which says just what changed, and no move is added without one. It goes at the end, and is never rewritten. Replaying all the moves ends at the debate as it's shown.
- **What's accepted.** A post, an attack, a dropped attack or a withdrawal is accepted exactly when NOTES.md allows it, and saves what was asked for. So is a reply: it's for a defeated objection, an acceptance names exactly its standing attackers, and a repeat changes nothing. So is a chair's opening of a debate, moving of its meeting, and seating or unseating of someone. That the page sends the rebuttals that it showed, and that a meeting isn't moved from a screen that shows an old day, are only tested.
- **Closing.** A debate is sent with the count of the moves that are in that answer, and a chair's closing is accepted exactly when the debate is open, that count is still right, and the chair has a name to sign it with. That the page lists every move for the chair, and sends back that count, is only tested.
- **Who can read.** A debate is sent to exactly the chairs and those who have a seat, and the list has just those debates. Its words, a contest's reason among them, can't be unlocked by any other way than `access.find`, which has that same rule. A member with no seat who reads it or makes a move in it is refused just as if it didn't exist. That nothing leaks by another route, or through the figures in the list, is only tested.

### Where the proofs stop
- They end at the values that the server sends and that share/ works out. Sending them, and drawing them on the page, are only tested.
- They take the libraries' word that the store saves what it's given, that a caller is who they signed in as, and that only a chair gets into an export that takes `Staff`. A claim says nothing about a call that panics, or that the store can't save.
- The rule that a stand-in and the person covered are two people with seats is proved in two halves: the check at each start only passes debates that keep it, and no change breaks it.
- Reading a debate, and so all that's worked out from it, rests on the saved rows being valid, as src/validity.stet defines that. It's proved that every change keeps them so, and that the check at each start only passes rows that are. That the server makes that check, and that it passes all the rows that the server can save, are only tested.

## What's checked at run time
Only a chair can set someone else's name. That's checked on every change, as are the proved rules in `State.rules`. The limits on the length of text are checked as each request is read.

At every start, the server plays each saved history and compares it with the saved points. If a row is missing, a move wasn't allowed, a limit is broken, some words belong to another debate, or a stand-in breaks the rule about seats, it exits with that debate's id and the reason. It can't tell from the rows who made a move, or whether that was after the closing, and it doesn't work out what stood at each reply.

## What's only tested
Everything else, including the previews, the diagram and its narrowing, the other figures in the list of debates, invitations and signing in.
- The labels, the setbacks and the deadlocks are each compared with a plain model, and so is the running server, over generated moves, replies, stand-ins and restarts.
- Scenes in src/scenes/ open the page as several people and read it back. Others try old screens, races, lost replies, crashes and strangers, and a script fills a debate to its limits on the built server.
- src/scenes/upgrade.tests starts the server on a journal that the version before replies wrote, and on one with a point missing.
- src/state.tests breaks each rule about the record on purpose, since a rule that allowed too much would be proved too.

## Finding your way
NOTES.md has the rules, and the choices that the brief left open.

- share/ has the reasoning, which the server and the page both use. Start at share/labels.stet.
- src/ is the server. state.stet and rules.stet say what's saved and how it may change, and access.stet says who may see and do what. inspection.stet checks the saved debates at a start. validity.stet and privacy.stet are only for proofs.
- site/ is the page, and a debate's screen is in site/src/debate/.

The page uses Stet's look, dialogs, tabs, comboboxes, toasts, tooltips, data table and zoomable frame. It leaves out extra/panes, since the diagram scrolls with the page and has to stack on a phone, and extra/tree_view, since attacks form circles and not a tree. A stand-in is picked from a plain select and not a combobox, since a committee has few seats.

## Putting it online
Stet's pages are experimental, and `stet doc KNOWN.pages` lists their known bugs.

For a hosting service, run `stet release --verify --target x86_64-linux-gnu` and then `stet deploy docker`, which adds a Dockerfile and out/backup. Ship everything in out/, and give it these settings. `stet doc DEPLOY BACKUPS` has the rest. Take a backup before upgrading from a version without stand-ins, which won't start again once this one has opened or changed a debate.
- HOST=0.0.0.0 serves other machines, and PORT is 8080 by default. HOSTS lists the names that people call it by, separated by commas, such as notes.example.com or a router's nas.lan or nas.fritz.box. The server refuses any other, apart from an address or a local name such as localhost.
- STET_BEHIND_PROXY=https says that a proxy in front of it handles TLS. With no proxy, as on a local network, set it to `none`. Passwords and cookies then travel unencrypted.
- DATA is the folder that it saves in, which has to be on a disk that lasts. After the first start, set DATA_THERE=1, so that it won't start empty if that disk is missing. Back it up with `out/backup --from FOLDER --to NEW_FOLDER`, and never with cp.
- ADMIN_EMAIL and ADMIN_PASSWORD add an admin, and ADMIN_NAME is what the committee sees them called. Use an address that's yours, since its mail can reset the password. If no admin can sign in, a new address adds another.
- SMTP is the mail relay's HOST:PORT, and SMTP_LOGIN is user:password@HOST if it needs a login. MAIL_FROM is the sender's address, and SITE_URL is where a mail's links lead.
