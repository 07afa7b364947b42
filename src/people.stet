// What buyers and admins do to other people's accounts. Each can change those of a lower rank, and
// admins can also demote or disable each other. Nobody can change their own, so an admin is always
// left.
//
// Nothing here sets a password or an address, since whoever can do that can sign in as anyone, and
// read what's private to them. People choose their own passwords, by a link that's mailed to them.
import server/backend { After, Staff, Tx, User }
import server/members
import server/password_reset
import ../share/addresses { NewAddress, ShownAddress }
import ./access
import ./account
import ./account { UserName }
import ./account_mail
import ./roles
import ./roles { Role }
import ./state { database, State }

// If the role went to whoever joined first, a stranger could take over a new server. If no admin
// can sign in, a new ADMIN_EMAIL adds another, who can then disable the old ones.
pub fn add_first_admin() {
  members.add_admin_from_env_with(
    "ADMIN_EMAIL",
    "ADMIN_PASSWORD",
    database,
    Role.admin.rank(),
    (draft, admin) => { draft.state.names.insert(admin.id, "Admin") },
  )
}

pub data Person {
  key id: Text,
  name: Text,
  email: ShownAddress,
  role: Role,
  is_invited: Bool,
  is_disabled: Bool,
  may_change: Bool,
}

export query list(staff: Staff) -> List<Person> {
  database.members().list().items.map(member => Person {
    id: member.id,
    name: account.name_of(database.state(), member.id),
    email: addresses.shown(member.name),
    role: roles.with_rank(member.role),
    is_invited: member.invited,
    is_disabled: member.disabled,
    may_change: member.role < staff.role
      or (member.role == staff.role and staff.role >= Role.admin.rank() and member.id != staff.id),
  })
}

// Anyone can take any name, but has had to show that their address is theirs.
export query sawyer_email(staff: Staff, log_id: Text) -> ShownAddress {
  log = access.log(database.state(), User.of_staff(staff), log_id)
  sawyer = database.members().get(log.sawyer_id) else panic("a sawyer's account is never removed")
  addresses.shown(sawyer.name)
}

// Adds a member, and mails them a link. Until they've used it, inviting them again sends a new one.
// Checking the mail settings needs a port, which a transaction can't use. So this returns `After`,
// and Invitation's `save` is the transaction.
export mutation invite(
  _: Staff,
  name: UserName,
  email: NewAddress,
  role: Role,
) -> After<Invitation, ()> {
  account_mail.check_can_send()
  After(Invitation { name, email, role })
}

data Invitation { name: UserName, email: NewAddress, role: Role }

Invitation is backend.Change {
  fn save(self, staff: Staff, edit db: State, edit tx: Tx) {
    roles.check_at_least(staff.role, @role.least_inviter())
    member = password_reset.invite(edit tx, @email, members.as_staff(staff), database)
    give_role(staff, edit db, edit tx, member.id, @role)
    db.names.put(member.id, @name)
  }
}

// Removes someone who hasn't accepted, which ends their link and frees their address.
export mutation withdraw(staff: Staff, edit db: State, edit tx: Tx, id: Text) {
  members.withdraw_invitation(edit tx, id, members.as_staff(staff), database)
  db.names.remove(id)
  db.invited_by.remove(id)
  db.not_selling.remove(id)
}

export mutation set_role(staff: Staff, edit db: State, edit tx: Tx, id: Text, role: Role) {
  roles.check_at_least(staff.role, :admin)
  give_role(staff, edit db, edit tx, id, role)
}

pub fn give_role(staff: Staff, edit db: State, edit tx: Tx, id: Str, role: Role) {
  members.set_role(edit tx, id, role.rank(), members.as_staff(staff), database)
  if tx.members.get(id)?.invited == true { db.invited_by.put(id, tx.user_id) }
  follow_account(staff, edit db, edit tx, id)
}

// For someone who has left. They're signed out and can't sign in, and their rows stay.
export mutation set_disabled(
  staff: Staff,
  edit db: State,
  edit tx: Tx,
  id: Text,
  is_disabled: Bool,
) {
  if is_disabled {
    members.disable(edit tx, id, members.as_staff(staff), database)
  } else {
    members.enable(edit tx, id, members.as_staff(staff), database)
  }

  follow_account(staff, edit db, edit tx, id)
}

// Does all that has to follow when someone is given a role, disabled or enabled.
fn follow_account(staff: Staff, edit db: State, edit tx: Tx, id: Str) {
  note_whether_selling(edit db, tx, id)
  for (invitee_id, sender_id) in db.invited_by.all().to_list() {
    if sender_id == id and is_stale_invitation(tx, sender_id, invitee_id) {
      withdraw(staff, edit db, edit tx, invitee_id)
    }
  }
}

// It hasn't been used, and its sender couldn't send it now.
fn is_stale_invitation(tx: Tx, sender_id: Str, invitee_id: Str) -> Bool {
  invitee = tx.members.get(invitee_id) else return false
  needed = roles.with_rank(invitee.role).least_inviter()
  could_send = tx.members.get(sender_id) is some(sender)
    and not sender.disabled
    and sender.role >= needed.rank()
  invitee.invited and not could_send
}

// Someone who can no longer act as a sawyer couldn't fill an order, or withdraw their planks.
fn note_whether_selling(edit db: State, tx: Tx, id: Str) {
  is_selling =
    tx.members.get(id) is some(member) and not member.disabled and not roles.is_buyer(member.role)
  if is_selling { db.not_selling.remove(id) } else { db.not_selling.put(id, ()) }
}
