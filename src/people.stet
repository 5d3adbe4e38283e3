// What hydrologists do to other people's accounts. They can demote or disable each other too, but
// nobody can change their own account, so a hydrologist is always left.
//
// Nothing here sets a password or an address, since whoever can do that can sign in as anyone, and
// read what's private to them. People choose their own passwords, by a link that's mailed to them.
import calls { Edit }
import server/backend { After, Staff, Tx }
import server/members
import server/password_reset
import ./account
import ./account_mail
import ./roles
import ./roles { Role }
import ./rows { UserName }
import ./state { database, State }

// If the role went to whoever joined first, a stranger could take over a new server. If no
// hydrologist can sign in, a new ADMIN_EMAIL adds another, who can then disable the old ones.
pub fn add_first_hydrologist() {
  members.add_admin_from_env_with(
    "ADMIN_EMAIL",
    "ADMIN_PASSWORD",
    database,
    Role.hydrologist.rank(),
    (draft, member) => { draft.state.names.insert(member.id, "Hydrologist") },
  )
}

pub data Person {
  key id: Text,
  name: Text,
  email: Text,
  role: Role,
  is_invited: Bool,
  is_disabled: Bool,
  may_change: Bool,
}

export query list(staff: Staff) -> List<Person> {
  database.members().list().items.map(member => Person {
    id: member.id,
    name: account.name_of(database.state(), member.id),
    email: member.name,
    role: roles.with_rank(member.role),
    is_invited: member.invited,
    is_disabled: member.disabled,
    may_change: member.id != staff.id,
  })
}

// Adds a member, and mails them a link. Until they've used it, inviting them again sends a new one.
// Checking the mail settings needs a port, which a transaction can't use. So this returns `After`,
// and Invitation's `save` is the transaction.
export mutation invite(_: Staff, name: UserName, email: Text, role: Role) -> After<Invitation, ()> {
  account_mail.check_can_send()
  After(Invitation { name, email, role })
}

data Invitation { name: UserName, email: Text, role: Role }

Invitation is backend.Change {
  fn save(self, staff: Staff, edit db: State, edit tx: Tx) {
    member = password_reset.invite(edit tx, @email, members.as_staff(staff), database)
    members.set_role(edit tx, member.id, @role.rank(), members.as_staff(staff), database)
    db.names.put(member.id, @name)
    db.inviters.put(member.id, staff.id)
  }
}

// Removes someone who hasn't accepted, which ends their link and frees their address.
export mutation withdraw(staff: Staff, edit db: State, edit tx: Tx, id: Text) {
  members.withdraw_invitation(edit tx, id, members.as_staff(staff), database)
  db.names.remove(id)
  db.inviters.remove(id)
}

// Someone who is no longer in charge could otherwise get back in by an address of their own.
// Returns the addresses, in the order that People lists them.
fn withdraw_all_from(staff: Staff, edit db: State, edit tx: Tx, sender_id: Str) -> List<Text> {
  var addresses = List<Text>()
  for (id, inviter_id) in db.inviters.all().to_list() {
    if inviter_id != sender_id { continue }
    addresses.push(tx.members.get(id)?.name else panic("an invitee is a member"))
    withdraw(staff, edit db, edit tx, id)
  }

  addresses
}

// Technicians can't do this, since a name is all that says whose a claim or a measurement is.
export mutation rename(_staff: Staff, edit db: State, id: Text, name: Edit<UserName>) -> UserName {
  new_name = name.over(db.names.get(id) else fail calls.not_found("There's no such person."))
  db.names.put(id, new_name)
  new_name
}

// Returns the addresses whose invitations this has ended.
export mutation set_role(
  staff: Staff,
  edit db: State,
  edit tx: Tx,
  id: Text,
  role: Role,
) -> List<Text> {
  members.set_role(edit tx, id, role.rank(), members.as_staff(staff), database)
  if role is :hydrologist { [] } else { withdraw_all_from(staff, edit db, edit tx, id) }
}

// For someone who has left. They're signed out and can't sign in, and their rows stay. Returns
// the addresses whose invitations this has ended.
export mutation set_disabled(
  staff: Staff,
  edit db: State,
  edit tx: Tx,
  id: Text,
  is_disabled: Bool,
) -> List<Text> {
  if is_disabled {
    members.disable(edit tx, id, members.as_staff(staff), database)
    withdraw_all_from(staff, edit db, edit tx, id)
  } else {
    members.enable(edit tx, id, members.as_staff(staff), database)
    []
  }
}
