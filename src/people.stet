// What chairs and admins do to other people's accounts. Each can change those of a lower rank, and
// admins can also demote or disable each other. Nobody can change their own, so an admin is always
// left.
//
// Nothing here sets a password or an address, since whoever can do that can sign in as anyone, and
// read what's private to them. People choose their own passwords, by a link that's mailed to them.
import calls
import error
import settings
import server/backend { After, Staff, Tx }
import server/config
import server/members
import server/password_reset
import ../share/typed { check_one_line, is_one_line }
import ./account
import ./account { UserName }
import ./account_mail
import ./roles
import ./roles { Role }
import ./state { database, State }

// If the role went to whoever joined first, a stranger could take over a new server. If no admin
// can sign in, a new ADMIN_EMAIL adds another, who can then disable the old ones.
pub fn add_first_admin() {
  name = UserName.of("{settings.text("ADMIN_NAME") else "Admin"}")
    else fail config.invalid("ADMIN_NAME", "set it to a name of up to 100 characters")

  members.add_admin_from_env_with(
    "ADMIN_EMAIL",
    "ADMIN_PASSWORD",
    database,
    Role.admin.rank(),
    (draft, admin) => {
      // This is tested here so that a server whose admin was named earlier still starts.
      if not is_one_line(name) { fail error.bad_request("ADMIN_NAME has to be one line.") }
      draft.state.names.insert(admin.id, name)
    },
  )
}

// As a chair is shown it under People.
pub data Account {
  key id: Text,
  name: Text,
  email: Text,
  role: Role,
  is_invited: Bool,
  is_disabled: Bool,
  may_change: Bool,
}

export query list(staff: Staff) -> List<Account> {
  database.members().list().items.map(member => Account {
    id: member.id,
    name: account.name_of(database.state(), member.id),
    email: member.name,
    role: roles.with_rank(member.role),
    is_invited: member.invited,
    is_disabled: member.disabled,
    may_change: member.role < staff.role
      or (member.role == staff.role and staff.role >= Role.admin.rank() and member.id != staff.id),
  })
}

// Adds a member, and mails them a link. Until they've used it, inviting them again sends a new one.
// Checking the mail settings needs a port, which a transaction can't use. So this returns `After`,
// and Invitation's `save` is the transaction.
export mutation invite(_: Staff, name: UserName, email: Text, role: Role) -> After<Invitation, ()> {
  account_mail.check_can_send()
  After(Invitation { name, email, role })
}

data Invitation { name: UserName, email: Text, role: Role }

Invitation is backend.Change {
  fn save(self, staff: Staff, edit db: State, edit tx: Tx) {
    if @role is not :member { roles.check_at_least(staff.role, :admin) }
    check_one_line(@name, "name")
    member = password_reset.invite(edit tx, @email, members.as_staff(staff), database)
    members.set_role(edit tx, member.id, @role.rank(), members.as_staff(staff), database)
    check_seats_allow(db, member.id, @name)
    db.names.put(member.id, @name)
  }
}

// A point is signed with the name on its author's seat, so a new name mustn't inherit an old seat.
fn check_seats_allow(db: State, user_id: Str, name: Str) {
  claim if succeeds {
    every id: Text { is_only_seated_as(db, id, user_id, name) }
  }

  ids = db.debates.all().keys()
  for done, id in ids {
    invariant every i in 0..done { is_only_seated_as(db, ids[i], user_id, name) }

    debate = db.debates.get(id) else continue
    if debate.closing is not none { continue }
    if debate.seats.first_where(seat => seat.id == user_id and seat.name != name) is some(seat) {
      fail calls.invalid(
        "That address has a seat as {seat.shown_name()}. To change the name, delete the invitation first.",
        field: "name",
      )
    }
  }
}

spec fn is_only_seated_as(db: State, debate_id: Text, user_id: Str, name: Str) -> Bool {
  debate = db.debates.row(debate_id) else return true
  debate.closing is not none
    or (every seat in debate.seats { seat.id != user_id or seat.name == name })
}

// Removes someone who hasn't accepted, which ends their link, frees their address and gives up
// their seats in the debates that are open.
export mutation withdraw(staff: Staff, edit db: State, edit tx: Tx, id: Text) {
  members.withdraw_invitation(edit tx, id, members.as_staff(staff), database)
  db.names.remove(id)
  debate_ids = db.debates.all().keys()
  for done, debate_id in debate_ids {
    invariant every other: Text {
      if db.debates.row(other) is some(saved) and saved.closing is none {
        debate_ids[done..].has(other) or (every seat in saved.seats { seat.id != id })
      }
    }

    var debate = db.debates.get(debate_id) else continue
    if debate.closing is not none or debate.seat_of(id) is none { continue }
    debate.unseat(id)
    db.debates.put(debate_id, debate)
  }
}

export mutation set_role(staff: Staff, edit _db: State, edit tx: Tx, id: Text, role: Role) {
  roles.check_at_least(staff.role, :admin)
  members.set_role(edit tx, id, role.rank(), members.as_staff(staff), database)
}

// For someone who has left. They're signed out and can't sign in, and their rows stay.
export mutation set_disabled(
  staff: Staff,
  edit _db: State,
  edit tx: Tx,
  id: Text,
  is_disabled: Bool,
) {
  if is_disabled {
    members.disable(edit tx, id, members.as_staff(staff), database)
  } else {
    members.enable(edit tx, id, members.as_staff(staff), database)
  }
}
