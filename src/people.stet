// What therapists and admins do to other people's accounts. Each can change those of a lower rank,
// and admins can also demote or disable each other. Nobody can change their own, so an admin is
// always left.
//
// Nothing here sets a password or an address, since whoever can do that can sign in as anyone, and
// read what's private to them. People choose their own passwords, by a link that's mailed to them.
import calls
import server/backend { After, Now, Staff, Tx }
import server/members
import server/password_reset
import ../share/identity { address_of }
import ../share/texts { UserName }
import ./access
import ./account
import ./account_mail
import ./roles
import ./roles { Role }
import ./state { database, State }

// If the role went to whoever joined first, a stranger could take over a new server. If no admin
// can sign in, a new ADMIN_EMAIL adds another, who can then disable the old ones.
pub fn add_first_admin() {
  members.add_admin_from_env_with(
    "ADMIN_EMAIL",
    "ADMIN_PASSWORD",
    database,
    Role.admin.rank(),
    (draft, admin) => {
      draft.state.people.insert(admin.id, account.person("Admin", admin.name))
    },
  )
}

pub data Person {
  key id: Text,
  name: UserName,
  email: Text,
  role: Role,
  is_invited: Bool,
  is_disabled: Bool,
  may_change: Bool,
}

export query list(staff: Staff) -> List<Person> {
  database.members().list().items.map(member => shown(staff, member))
}

// Those who can't get in, and have a piece waiting for them. Someone with no account can join.
export query locked_out(staff: Staff, now: Now) -> List<Person> {
  db = database.state()
  database.members()
    .list().items
    .filter(member => member.disabled or member.invited)
    .filter(member => access.is_awaited(db, staff, address_of(member.name), now))
    .map(member => shown(staff, member))
}

fn shown(staff: Staff, member: members.Member) -> Person {
  Person {
    id: member.id,
    name: database.state().people.get(member.id)?.name else "Unknown",
    email: member.name,
    role: roles.with_rank(member.role),
    is_invited: member.invited,
    is_disabled: member.disabled,
    may_change: member.role < staff.role
      or (member.role == staff.role and staff.role >= Role.admin.rank() and member.id != staff.id),
  }
}

// Adds a member, and mails them a link. An address that has an account is refused.
// Checking the mail settings needs a port, which a transaction can't use. So this returns `After`,
// and Invitation's `save` is the transaction.
export mutation invite(_: Staff, name: UserName, email: Text, role: Role) -> After<Invitation, ()> {
  account_mail.check_can_send()
  After(Invitation { name, email, role })
}

data Invitation { name: UserName, email: Text, role: Role }

const already_invited = `Someone has already been invited at this address. To send them a new link, use "Invite again" beside their name.`

Invitation is backend.Change {
  fn save(self, staff: Staff, edit db: State, edit tx: Tx) {
    access.check_may_give(staff, @role)

    // The library refuses someone who has joined, but would take this for a fresh invitation.
    if tx.members.by_name(@email)?.invited == true {
      fail calls.invalid(already_invited, field: "email")
    }

    member = password_reset.invite(edit tx, @email, members.as_staff(staff), database)
    members.set_role(edit tx, member.id, @role.rank(), members.as_staff(staff), database)
    db.people.insert(member.id, account.person(@name, member.name))
  }
}

// Mails a new link, which ends the old one. It takes no name or role, which a screen that's behind
// would put back.
export mutation invite_again(_: Staff, id: Text) -> After<NewLink, ()> {
  account_mail.check_can_send()
  After(NewLink { id })
}

data NewLink { id: Text }

NewLink is backend.Change {
  fn save(self, staff: Staff, edit _db: State, edit tx: Tx) {
    member = tx.members.get(@id) else fail calls.not_found("Their invitation has been withdrawn.")
    if not member.invited { fail calls.invalid("They've already chosen a password.") }
    if member.disabled {
      fail calls.invalid("Their account is disabled. Let them sign in first.")
    }

    _ = password_reset.invite(edit tx, member.name, members.as_staff(staff), database)
  }
}

// Removes someone who hasn't accepted, which ends their link and frees their address.
export mutation withdraw(staff: Staff, edit db: State, edit tx: Tx, id: Text) {
  if db.pieces.count_by(it => it.maker, id) > 0 {
    fail calls.invalid("They have pieces on the list. Remove those first.")
  }

  members.withdraw_invitation(edit tx, id, members.as_staff(staff), database)
  db.people.remove(id)
}

export mutation set_role(staff: Staff, edit _db: State, edit tx: Tx, id: Text, role: Role) {
  access.check_may_give(staff, role)
  members.set_role(edit tx, id, role.rank(), members.as_staff(staff), database)
}

// For someone who has left. They're signed out and can't sign in, and their rows stay.
export mutation set_disabled(
  staff: Staff,
  edit _db: State,
  edit tx: Tx,
  id: Text,
  is_disabled: Bool,
) {
  if is_disabled {
    members.disable(edit tx, id, members.as_staff(staff), database)
  } else {
    members.enable(edit tx, id, members.as_staff(staff), database)
  }
}
