# Objections Still Standing

A credit committee debates a proposal in writing before it meets. Members post points and mark what they attack, and the app labels each point as standing, defeated or undecided.

- The **diagram** draws the whole argument, and follows other people's moves as they're made.
- **Your points** shows a member what has fallen, to what, and what they'd have to rebut.
- The **agenda** lists the standing objections and the deadlocks, ready to print.
- The **history** replays the debate a move at a time.
- Before you post, add an attack or withdraw, you see which labels would change.

## Starting it
It needs Stet, and Node 22.15 or later.

    ADMIN_NAME="Mei Tanaka" ADMIN_EMAIL=mei@example.com ADMIN_PASSWORD=… stet run --watch

Sign in at http://127.0.0.1:8081, invite the committee under People, and open a debate. `stet run` prints each invitation's link in the terminal. A built server can't invite anyone until mail is set up (below), or `SMTP=log` has it print the links too. The server also starts with no settings, but then nobody can sign in. Admins give out roles, and can demote or disable each other.

`stet prove` checks the proofs, and `stet test --scripts` runs the tests. One test of clicking in the diagram only runs with `--browser`.

## What's proved
- **The labels.** A point stands exactly when all its attackers are defeated, and is defeated exactly when one stands. A point is only decided if every way of following that rule agrees, and putting the points in another order changes no label. That's proved of the function that labels a list of points. Reading that list from the store, and showing the answer, are only tested.
- **The record,** for every mutation. Only a chair opens, changes or closes a debate. Nothing in a closed debate changes. Only a point's author, who has a seat, posts it, withdraws it or changes its attacks. No proposal or point is reworded or deleted, and no withdrawal is undone. A new attack is on the proposal or another point of the same debate. Each change to a point adds to a history that's never rewritten, though that the entry describes the change is only tested.
- **Who can read.** The words of a proposal, a point or closing remarks can only be unlocked through `access.find`, which lets in exactly the chairs and those who have a seat. That nothing else leaks, such as a count or who has a seat, is only tested.

The proofs take the store's word that it saves what it's given.

## What's only tested
Everything else, including the agenda, what a member has to answer, the previews, the diagram, signing in, and that the chair can't close over a move that they haven't seen. Scenes in src/scenes/ open the page as several people and read it back. Others try old screens, races, lost replies, crashes and strangers, and a script fills a debate to its limits on the built server.

## Finding your way
NOTES.md has the rules, and the choices that the brief left open.

- share/ has the reasoning, which the server and the page both use. Start at share/labels.stet.
- src/ is the server. state.stet and rules.stet say what's saved and how it may change, and access.stet says who may see and do what.
- site/ is the page, and a debate's screen is in site/src/debate/.

The page uses Stet's look, dialogs, tabs, comboboxes, toasts, tooltips, data table and zoomable frame. It leaves out extra/panes, since the diagram scrolls with the page and has to stack on a phone, and extra/tree_view, since attacks form circles and not a tree.

## Putting it online
Stet's pages are experimental, and `stet doc KNOWN.pages` lists their known bugs.

For a hosting service, run `stet release --verify --target x86_64-linux-gnu` and then `stet deploy docker`, which adds a Dockerfile and out/backup. Ship everything in out/, and give it these settings. `stet doc DEPLOY BACKUPS` has the rest.
- HOST=0.0.0.0 serves other machines, and PORT is 8080 by default. HOSTS lists the names that people call it by, separated by commas, such as notes.example.com or a router's nas.lan or nas.fritz.box. The server refuses any other, apart from an address or a local name such as localhost.
- STET_BEHIND_PROXY=https says that a proxy in front of it handles TLS. With no proxy, as on a local network, set it to `none`. Passwords and cookies then travel unencrypted.
- DATA is the folder that it saves in, which has to be on a disk that lasts. After the first start, set DATA_THERE=1, so that it won't start empty if that disk is missing. Back it up with `out/backup --from FOLDER --to NEW_FOLDER`, and never with cp.
- ADMIN_EMAIL and ADMIN_PASSWORD add an admin, and ADMIN_NAME is what the committee sees them called. Use an address that's yours, since its mail can reset the password. If no admin can sign in, a new address adds another.
- SMTP is the mail relay's HOST:PORT, and SMTP_LOGIN is user:password@HOST if it needs a login. MAIL_FROM is the sender's address, and SITE_URL is where a mail's links lead.
