# Objections Still Standing

A credit committee debates a proposal in writing before it meets. Members post points and mark what they attack, and the app labels each point as standing, defeated or undecided.

- The **diagram** draws the whole argument, and follows other people's moves as they're made. It can be narrowed to one point and whatever attacks that.
- **Your points** shows a member what has fallen, to what, and what they'd have to rebut.
- An objector has the **right of reply**. When their objection is defeated they accept the rebuttals or contest them, and only an acceptance settles it. Accept quotes what's being accepted, and asks them to confirm.
- A chair can name a **stand-in** for an absent member, in Seats and date. That member's points to answer then show in the stand-in's Your points too.
- The **agenda** lists the standing objections, the deadlocks, and the objections that are contested or awaiting a reply, ready to print.
- The **history** replays the debate a move at a time.
- Before you post, add an attack or withdraw, you see which labels would change.

## Limits
- A debate has room for 300 points, withdrawn ones included, and one member can use them all. No new point can then rebut their last, and the chair can only open another debate. Replies use none of them.
- There's no limit on moves. A member's script can make 100,000 in about a minute, and then the history takes over 10 seconds to draw. The chair can unseat them, but the moves stay.
- Two people can have the same name, and only a chair sees their addresses. So members can't tell their points apart, and a chair could invite an address of their own under a member's name.
- A chair or an admin can read and run every debate, even one in which they have a conflict.
- A closed debate's seats are fixed, so someone who was seated by mistake can read it until their account is disabled.
- A proposal can't be reworded or withdrawn, and only a point's author says what it attacks.
- Long arrows in the diagram can share a line, so a point's card is the authority on its attacks.
- Saved data that's been cut short loses its latest changes, even a closing. The server still starts, and only warns in its log.
- Unsent words stay in the browser through a sign-out, for that account's next sign-in, until they've gone unopened for six months. The app shows them to nobody else, but they could be read from a shared device's storage.
- A stand-in rebuts in their own name, and can't accept, contest or withdraw for the person covered.

## Starting it
It needs Stet, and Node 22.15 or later.

    ADMIN_NAME="Mei Tanaka" ADMIN_EMAIL=mei@example.com ADMIN_PASSWORD=… stet run --watch

Sign in at http://127.0.0.1:8081, invite the committee under People, and open a debate. `stet run` prints each invitation's link in the terminal. A built server can't invite anyone until mail is set up (below), or `SMTP=log` has it print the links too. The server also starts with no settings, but then nobody can sign in. Admins give out roles, and can demote or disable each other.

`stet prove` checks the proofs, and `stet test --scripts` runs the tests. Those that need a real browser only run with `--browser`. They're the tests of clicking in the diagram, of a double click on Accept, of scrolling to a card or through a long list of moves, and of the layout of the agenda, a rebuttal and a phone.

## What's proved
An *objection* is a point that attacks the proposal, and its *rebuttals* are its standing attackers. A *move* is any change to a point, such as posting it or replying for it. An admin counts as a chair.

- **The labels.** A point stands exactly when all its attackers are defeated, and is defeated exactly when one stands. A withdrawn point attacks nothing. Nobody wins a circle of attacks, since a point is only decided if every way of following that rule agrees. No label depends on the order of the points, or on any reply.
- **Reading a debate.** The server sends every saved point of that debate and no other, each with its own words, author, label, attackers and latest reply. It also sends the history, proposal, meeting day, seats, stand-ins and closing as they were saved. Copying the proposal's words and author onto its card, which is where people read the case for it, is only tested.
- **What a member has to answer.**
  - Their list has each of their defeated or undecided points once, and no other. Settled and contested objections go in a second list instead.
  - Each point names exactly its standing attackers and its undecided ones. A point to answer always names at least one.
  - A new point against all that's named would have it stand again, though the limits may not leave room to post one.
  - A defeated attacker is only named when rebutting the others wouldn't be enough, and then more may be named than are needed. Just which ones, and the list's order, are only tested.
- **Stand-ins.**
  - Only a chair changes a debate's stand-ins. A stand-in is never the person covered, and both have seats in that debate.
  - From a screen that's up to date, a chair can name, replace or remove one exactly when NOTES.md allows it. That changes nothing else in any debate, so it adds no move and changes no label or dispute.
  - A new debate has none. Unseating someone from a debate ends just the cover that they gave or had in it, and seating them brings none back.
  - A reader covers exactly the seated people whose stand-in they are, so cover isn't passed on. Their count of points to answer is their own plus each of those people's.
  - The order of the sections, the agenda's foot, and that deleting an invitation leaves other people's cover alone, are only tested.
- **Defeated objections.** Each is settled, contested or awaiting a reply just as NOTES.md says, and no other point is any of those. An objection is only left out of the disputes if it's withdrawn, or its latest reply accepts rebuttals that all still stand against it. The exception is a debate that was closed before the app had replies, whose defeated objections are all listed as settled. Closing a debate today never makes it one of those.
- **The agenda.**
  - It lists exactly the objections that are standing, contested, awaiting a reply or settled, each kind by number. It always has a dispute unless the proposal stands.
  - Each undecided point, other than the proposal, is in exactly one *deadlock*, with just the undecided points that attacks join it to. Deadlocks that have an objection in them are marked, and come before the others.
  - Which of a deadlock's points form the circle, the order of the kinds, and the count of disputes are only tested.
- **The record.** These hold for every change that the server can make, including any that's added later.
  - Only a chair opens, changes or closes a debate, and nothing in a closed debate changes.
  - A debate names just who opened and closed it, and when. A seat keeps the name that its holder had, and a point has the name on its author's seat. Nobody is renamed or deleted while they have a seat in an open debate.
  - Only a point's author, who has a seat, posts it, withdraws it, changes its attacks or replies for it. Only an objection gets a reply, and that changes nothing else about any point.
  - No proposal or point is reworded or deleted, and no withdrawal is undone.
  - A new attack is on the proposal, or on another point of the same debate that isn't withdrawn. No debate goes over 300 points, and no point over 12 attacks.
  - Each change to a point adds one move to the end of the history, which says just what changed. The history has nothing else, and is never rewritten. Replaying it ends at the points as they're shown.
- **What the server allows.** Each of these goes through exactly when NOTES.md allows it, and saves what was asked for.
  - Posting a point, adding or dropping an attack, and withdrawing.
  - Replying. It has to be for a defeated objection, an acceptance has to name exactly its rebuttals, and a repeat changes nothing.
  - A chair's opening a debate, seating or unseating someone, and moving the meeting from a screen that's up to date.
- **One line.** No new headline, contest's reason, title, borrower, terms or name is saved with a line break or a NUL. For names, that holds for any change that's added later too. Which characters count as those is only tested.
- **Closing.** A chair can close a debate exactly when it's open, their screen has every move that's been made, and they have a name to sign it with. The server goes by a count of moves, which it sends with the debate. That the page lists those moves, and sends back that count, is only tested.
- **Who can read.** A debate is sent to exactly the chairs and those who have a seat, and the list has just those debates. Its words, a contest's reason among them, can only be unlocked by `access.find`, which has that same rule. A member with no seat who tries to read it or make a move in it is refused just as if it didn't exist. That nothing leaks by another route, or through the figures in the list, is only tested.

### Where the proofs stop
- **The screens.** It's only tested that each screen, and the list of debates, gives the proved code the right debate and reader, and shows its answer. So is that Accept asks first, and sends just the objection and the rebuttals that it quoted.
- **What people type.** It's only tested that a rebuttal is shown with its real number and author, that nobody's words reorder the text around them, and that unsent words are kept.
- **Old screens.** That a meeting day or a stand-in can't be changed from a screen that shows an old one is only tested.
- **A chair's other changes.** It isn't proved that opening, closing, seating, unseating and moving a meeting change only what was asked for. A slip there could alter an open debate's day, seats or stand-ins, though not a point or the history.
- **Who is a chair.** Giving out roles, and that a member ranks below a chair, are only tested.
- **The libraries.** The proofs take their word that the store saves what it's given, that a caller is who they signed in as, and that only a chair gets into an export that takes `Staff`. They say nothing about a call that panics, or that the store can't save.
- **Saved data.** What's proved of reading a debate assumes that its saved rows are valid (src/validity.stet), and the rule about stand-ins' seats assumes that it held at the start. It's proved that no change breaks either, and that the check at each start refuses data that does. That the server runs that check, and that good data always passes it, are only tested.

## What's checked at run time
Only a chair can set someone else's name. That's checked on every change, as are the proved rules in `State.rules`. The limits on the length of text are checked as each request is read.

At every start, the server plays each saved history and compares it with the saved points. If a row is missing, a move wasn't allowed, a limit is broken, some words belong to another debate, or a stand-in breaks the rule about seats, it exits with that debate's id and the reason. It can't tell from the rows who made a move, or whether that was after the closing, and it doesn't work out what stood at each reply.

## What's only tested
Everything else, including the previews, the diagram and its narrowing, the other figures in the list of debates, invitations and signing in.
- The labels, the setbacks and the deadlocks are each compared with a plain model, and so is the running server, over generated moves, replies, stand-ins and restarts.
- Scenes in src/scenes/ open the page as several people and read it back. Others try old screens, races, lost replies, crashes and strangers, and a script fills a debate to its limits on the built server.
- src/scenes/upgrade.tests starts the server on a journal that the version before replies wrote, on one that has line breaks in its lines, and on one with a point missing.
- src/state.tests breaks each rule about the record on purpose, since a rule that allowed too much would be proved too.

## Finding your way
NOTES.md has the rules, and the choices that the brief left open.

- share/ has the reasoning, which the server and the page both use. Start at share/labels.stet.
- src/ is the server. state.stet and rules.stet say what's saved and how it may change, and access.stet says who may see and do what. inspection.stet checks the saved debates at a start. validity.stet and privacy.stet are only for proofs.
- site/ is the page, and a debate's screen is in site/src/debate/.

The page uses Stet's look, dialogs, tabs, comboboxes, drafts, toasts, tooltips, data table and zoomable frame. It leaves out extra/panes, since the diagram scrolls with the page and has to stack on a phone, and extra/tree_view, since attacks form circles and not a tree. A stand-in is picked from a plain select and not a combobox, since a committee has few seats.

## Putting it online
Stet's pages are experimental, and `stet doc KNOWN.pages` lists their known bugs.

For a hosting service, run `stet release --verify --target x86_64-linux-gnu` and then `stet deploy docker`, which adds a Dockerfile and out/backup. Ship everything in out/, and give it these settings. `stet doc DEPLOY BACKUPS` has the rest. Take a backup before upgrading from a version without stand-ins, which won't start again once this one has opened or changed a debate.
- HOST=0.0.0.0 serves other machines, and PORT is 8080 by default. HOSTS lists the names that people call it by, separated by commas, such as notes.example.com or a router's nas.lan or nas.fritz.box. The server refuses any other, apart from an address or a local name such as localhost.
- STET_BEHIND_PROXY=https says that a proxy in front of it handles TLS. With no proxy, as on a local network, set it to `none`. Passwords and cookies then travel unencrypted.
- DATA is the folder that it saves in, which has to be on a disk that lasts. After the first start, set DATA_THERE=1, so that it won't start empty if that disk is missing. Back it up with `out/backup --from FOLDER --to NEW_FOLDER`, and never with cp.
- ADMIN_EMAIL and ADMIN_PASSWORD add an admin, and ADMIN_NAME is what the committee sees them called. Use an address that's yours, since its mail can reset the password. If no admin can sign in, a new address adds another.
- SMTP is the mail relay's HOST:PORT, and SMTP_LOGIN is user:password@HOST if it needs a login. MAIL_FROM is the sender's address, and SITE_URL is where a mail's links lead.
