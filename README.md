# Objections Still Standing

This is a web app in which a credit committee debates a proposal in writing before it meets, so that the meeting can be spent on what's left.

A *chair* opens each debate, and gives a *seat* to each member who may read it and post in it. Members post *points*, and mark what each one attacks. A point that attacks the proposal is an *objection*. The app labels every point as standing, defeated or undecided, following rebuttals of rebuttals, and gives the chair an agenda of the unresolved disputes. The proposal's label isn't a vote, and the committee still decides.

## Starting it
You need Stet, and Node 22.15 or later. Run this in the project's folder:

    ADMIN_NAME=Mei ADMIN_EMAIL=mei@example.com ADMIN_PASSWORD=only-for-trying-it stet run

Once it prints `ready 8080`, the app is at http://127.0.0.1:8080, for this machine only. It saves in data/, and Ctrl-C stops it. Those settings add Mei as an *admin*, who is a chair and can also give out roles. The server starts without them too, but then nobody can sign in. Before real use, choose a password of your own, and read "Putting it online" below.

## A first debate
You'll play two people, so use a private window for Ann.

1. Sign in as `mei@example.com`, with the password `only-for-trying-it`. The list of debates says that none is open.
2. Under People, invite Ann, at `ann@example.com`. No mail is sent, and the terminal prints her link instead. Open that in the private window, choose a password, and sign in as Ann.
3. As Mei, go to Debates and press "Open a debate". Give it the title "Cold store", the borrower "Harbor Foods", the proposal "Lend $2.4m" and a meeting day next week. Tick Ann to give her a seat, and press "Open the debate". It says "No objections".
4. As Ann, open Cold store, press "Raise an objection", and post "Cash flow is thin". That's #1. Both windows now say "1 objection still standing", and that the proposal is defeated.
5. As Mei, go to All points, press "Rebut #1", and post "A new contract covers it". That's #2, and it defeats #1, so the proposal stands again.
6. As Ann, go to Your points. It shows that #1 fell to #2, and is awaiting a reply. Press Contest, give the reason "It isn't signed", and press "Contest them".
7. As Mei, press "Close debate" and then "Close it for good". You're shown "Agenda: 1 unresolved dispute". It lists #1 as a contested objection, with the point that it fell to and Ann's reason.

## What else it does
- The **diagram** draws the whole argument, and follows other people's moves as they're made. It can be narrowed to one point and whatever attacks that.
- **Your points** shows a member what has fallen, to what, and what they'd have to rebut.
- An objector has the **right of reply**. When their objection is defeated, they accept or contest its *rebuttals*, which are its standing attackers. Only an acceptance settles it.
- A chair can name a **stand-in** for an absent member, in Seats and date. That member's points to answer then show in the stand-in's Your points too.
- The **agenda** is ready to print. It lists the standing objections, those that are contested or awaiting a reply, and the *deadlocks*, which are groups of undecided points.
- The **history** replays the debate a *move* at a time. A move is any change to a point, such as posting it or replying for it. A click on a point there goes to its posting.
- Before you post, add an attack or withdraw, you see which labels would change.
- Admins give out roles under People, and can demote or disable each other.

NOTES.md has the exact rules.

## Limits
- A debate has room for 300 points, withdrawn ones included, and one member can use them all. No new point can then rebut their last, and the chair can only open another debate. Replies use none of them.
- A point has room for 12 attacks. A line has up to 140 characters, and longer text has up to 5,000.
- There's no limit on moves. A member's script can make 100,000 in about a minute, and then the history takes over 10 seconds to draw. The chair can unseat them, but the moves stay.
- Two people can have the same name, and only a chair sees their addresses. So members can't tell their points apart, and a chair could invite an address of their own under a member's name.
- A chair or an admin can read and run every debate, even one in which they have a conflict.
- A closed debate's seats are fixed, so someone who was seated by mistake can read it until their account is disabled.
- A disabled account that has a seat can still be named as a stand-in, though nobody can sign in to do the work. The page doesn't offer a disabled account a seat, but a chair can give it one by a direct call to the server.
- A stand-in rebuts in their own name, and can't accept, contest or withdraw for the person covered.
- A proposal can't be reworded or withdrawn, so to correct one, close its debate and open another. Only a point's author says what it attacks.
- Long arrows in the diagram can share a line, so a point's card is the authority on its attacks.
- Saved data that's been cut short loses its latest changes, even a closing. The server still starts, and only warns in its log.
- Unsent words stay in the browser through a sign-out, for that account's next sign-in, until they've gone unopened for six months. The app shows them to nobody else, but they could be read from a shared device's storage.

## What's proved
`stet prove` checks these for every input. They're about the server and the reasoning that it shares with the page, and not about the screens. An admin counts as a chair.

- **The labels.** A point stands exactly when all its attackers are defeated, and is defeated exactly when one stands. A withdrawn point attacks nothing. Nobody wins a circle of attacks, since a point is only decided if every way of following that rule agrees. No label depends on the order of the points, or on any reply.
- **Reading a debate.** The server sends every saved point of that debate and no other, each with its own words, author, label, attackers and latest reply. It also sends the history, proposal, meeting day, seats, stand-ins and closing as they were saved.
- **What a member has to answer.**
  - Their list has each of their defeated or undecided points once, and no other. Settled and contested objections go in a second list instead.
  - Each point names exactly its standing attackers and its undecided ones. A point to answer always names at least one.
  - A new point against all that's named would have it stand again, though the limits may not leave room to post one.
  - A defeated attacker is only named when rebutting the others wouldn't be enough, and then more may be named than are needed.
- **Stand-ins.**
  - Only a chair changes a debate's stand-ins. A stand-in is never the person covered, and both have seats in that debate.
  - From a screen that's up to date, a chair can name, replace or remove one exactly when NOTES.md allows it. That changes nothing else in any debate, so it adds no move and changes no label or dispute.
  - A new debate has none. Unseating someone from a debate ends just the cover that they gave or had in it, and seating them brings none back.
  - A reader covers exactly the seated people whose stand-in they are, so cover isn't passed on. Their count of points to answer is their own plus each of those people's.
- **Defeated objections.** Each is settled, contested or awaiting a reply just as NOTES.md says, and no other point is any of those. An objection is only left out of the disputes if it's withdrawn, or its latest reply accepts rebuttals that all still stand against it. The exception is a debate that was closed before the app had replies, whose defeated objections are all listed as settled. Closing a debate today never makes it one of those.
- **The agenda.**
  - It lists exactly the objections that are standing, contested, awaiting a reply or settled, each kind by number. It always has a dispute unless the proposal stands.
  - Each undecided point, other than the proposal, is in exactly one deadlock, with just the undecided points that attacks join it to. Deadlocks that have an objection in them are marked, and come before the others.
- **The record.** These hold for every change that the server can make, including any that's added later.
  - Only a chair opens, changes or closes a debate, and nothing in a closed debate changes.
  - A debate names just who opened and closed it, and when. A seat keeps the name that its holder had, and a point has the name on its author's seat. Nobody is renamed or deleted while they have a seat in an open debate.
  - Only a point's author, who has a seat, posts it, withdraws it, changes its attacks or replies for it. Only an objection gets a reply, and that changes nothing else about any point.
  - No proposal or point is reworded or deleted, and no withdrawal is undone.
  - A new attack is on the proposal, or on another point of the same debate that isn't withdrawn. No debate goes over 300 points, and no point over 12 attacks.
  - Each change to a point adds one move to the end of the history, which says just what changed. The history has nothing else, and is never rewritten. Replaying it ends at the points as they're shown.
- **What the server allows.** Each of these goes through exactly when NOTES.md and the limits above allow it, and saves what was asked for.
  - A member posts a point, adds or drops an attack, or withdraws.
  - An author replies. The reply has to be for a defeated objection, an acceptance has to name exactly its rebuttals, and a repeat changes nothing.
  - A chair opens a debate, seats or unseats someone, or moves the meeting from a screen that's up to date.
- **One line.** No new headline, contest's reason, title, borrower, terms or name is saved with a character that the app counts as a line break or a NUL. For names, that holds for any change that's added later too.
- **Closing.** A chair can close a debate exactly when it's open, they send back the count of all the moves that have been made, and they have a name to sign it with. The count that the server sends with a debate is of just the moves that it sends.
- **Who can read.** A debate is sent to exactly the chairs and those who have a seat, and the list has just those debates. Its words, a contest's reason among them, can only be unlocked by `access.find`, which has that same rule. A member with no seat who tries to read it or make a move in it is refused just as if it didn't exist.

The proofs take two things for granted.
- **The libraries work.** The proofs take their word that the store saves what it's given, that a caller is who they signed in as, and that only a chair gets into an export that takes `Staff`. They say nothing about a call that panics, or that the store can't save.
- **The saved data was valid at the start.** What's proved of reading a debate, and of stand-ins' seats, rests on that (src/validity.stet). It's proved that no change spoils it, and that the check at each start refuses data that isn't valid.

## What's checked at run time
Only a chair can set someone else's name. That's checked on every change, as are the proved rules in `State.rules`. The limits on the length of text are checked as each request is read.

At every start, the server plays each saved history and compares it with the saved points. If a row is missing, a move wasn't allowed, a limit is broken, some words belong to another debate, or a stand-in breaks the rule about seats, it exits with that debate's id and the reason. It can't tell from the rows who made a move, or whether that was after the closing, and it doesn't work out what stood at each reply.

## What's only tested
Everything else is only tested, and these are the parts that matter most.

- **The screens.** Each screen, and the list of debates, has to give the proved code the right debate and reader, and show its answer. That's only tested, as are the previews, the diagram and its narrowing, and the proposal's words and author on its card, which is where people read the case for it.
- **Order and counts.** No proof covers the order of a member's points to answer, of a stand-in's sections or of the agenda's kinds of dispute. Nor does one cover just which defeated attackers are named, which of a deadlock's points form its circle, the agenda's foot, the count of disputes or the other figures in the list of debates.
- **Confirming.** It's only tested that Accept asks first, and sends just the objection and the rebuttals that it quoted. The same goes for the closing dialog's listing every move, and sending back their count.
- **Old screens.** It's only tested that a meeting day or a stand-in can't be changed from a screen that shows an old one.
- **What people type.** It's only tested that a rebuttal is shown with its real number and author, that nobody's words reorder the text around them, and that unsent words are kept. So is which characters count as a line break.
- **A chair's other changes.** It isn't proved that opening, closing, seating, unseating and moving a meeting change only what was asked for, or that deleting an invitation leaves other people's cover alone. A slip there could alter an open debate's day, seats or stand-ins, though not a point or the history.
- **Accounts.** Invitations, signing in and giving out roles are only tested, and so is that a member ranks below a chair.
- **Other leaks.** It's only tested that nothing about a debate leaks by another route, or through the figures in the list.
- **The check at each start.** It's only tested that the server runs it, and that good data always passes it.

`stet test --scripts` runs the tests.
- The labels, the points to answer and the deadlocks are each compared with a plain model, and so is the running server, over generated moves, replies, stand-ins and restarts.
- Scenes in src/scenes/ open the page as several people and read it back. Other tests try old screens, races, lost replies, crashes and strangers, and a script fills a debate to its limits on the built server.
- src/scenes/upgrade.tests starts the server on a journal that the version before replies wrote, on one that has line breaks in its lines, and on one with a point missing. It also opens words that an earlier page left unsent.
- src/state.tests breaks each rule about the record on purpose, since a rule that allowed too much would be proved too.
- A few tests need a real browser, and only run with `--browser`. They try clicking in the diagram, a double click on Accept, scrolling to a card or through a long list of moves, printing, and the layout of the agenda, a rebuttal and a phone.

## Finding your way
- share/ has the reasoning, which the server and the page both use. Start at share/labels.stet.
- src/ is the server. state.stet and rules.stet say what's saved and how it may change, and access.stet says who may see and do what. inspection.stet checks the saved debates at a start. validity.stet, privacy.stet and stand_in_proof.stet are only for proofs.
- site/ is the page, and a debate's screen is in site/src/debate/.
- AGENTS.md says how to change the app, and where each test goes.

The page uses Stet's look, dialogs, tabs, comboboxes, drafts, toasts, tooltips, data table and zoomable frame. It leaves out extra/panes, since the diagram scrolls with the page and has to stack on a phone, and extra/tree_view, since attacks form circles and not a tree. A stand-in is picked from a plain select and not a combobox, since a committee has few seats.

## Putting it online
Stet's pages are experimental, and `stet doc KNOWN.pages` lists their known bugs.

For a hosting service, run `stet release --verify --target x86_64-linux-gnu` and then `stet deploy docker`, which adds a Dockerfile and out/backup. Ship everything in out/, and give it these settings. `stet doc DEPLOY BACKUPS` has the rest. Take a backup before upgrading from a version without stand-ins, which won't start again once this one has opened or changed a debate.
- HOST=0.0.0.0 serves other machines, and PORT is 8080 by default. HOSTS lists the names that people call it by, separated by commas, such as notes.example.com or a router's nas.lan or nas.fritz.box. The server refuses any other, apart from an address or a local name such as localhost.
- STET_BEHIND_PROXY=https says that a proxy in front of it handles TLS. With no proxy, as on a local network, set it to `none`. Passwords and cookies then travel unencrypted.
- DATA is the folder that it saves in, which has to be on a disk that lasts. After the first start, set DATA_THERE=1, so that it won't start empty if that disk is missing. Back it up with `out/backup --from FOLDER --to NEW_FOLDER`, and never with cp.
- ADMIN_EMAIL and ADMIN_PASSWORD add an admin, and ADMIN_NAME is what the committee sees them called. Use an address that's yours, since its mail can reset the password. If no admin can sign in, a new address adds another.
- SMTP is the mail relay's HOST:PORT, and SMTP_LOGIN is user:password@HOST if it needs a login. MAIL_FROM is the sender's address, and SITE_URL is where a mail's links lead. A built server can't invite anyone until those are set. With `SMTP=log` it prints the links instead of mailing them.
