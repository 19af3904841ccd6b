// What staff and admins do to other people's accounts. Each can change those of a lower rank, and
// admins can also demote or disable each other. Nobody can change their own, so an admin is always
// left.
//
// Nothing here sets a password or an address, since whoever can do that can sign in as anyone, and
// read what's private to them. People choose their own passwords, by a link that's mailed to them.
import server/backend { After, Staff, Tx }
import server/members
import server/password_reset
import ./account
import ./account { UserName }
import ./account_mail
import ./reservations
import ./roles
import ./roles { Role }
import ./state { database, State }

// If the role went to whoever joined first, a stranger could take over a new server. If no admin
// can sign in, a new ADMIN_EMAIL adds another, who can then disable the old ones.
pub fn add_first_admin() {
  members.add_admin_from_env_with(
    "ADMIN_EMAIL",
    "ADMIN_PASSWORD",
    database,
    Role.admin.rank(),
    (draft, admin) => { draft.state.names.insert(admin.id, "Admin") },
  )
}

pub data Person {
  key id: Text,
  name: Text,
  email: Text,
  role: Role,
  is_invited: Bool,
  is_disabled: Bool,
  may_change: Bool,
}

export query list(staff: Staff) -> List<Person> {
  database.members().list().items.map(member => Person {
    id: member.id,
    name: account.name_of(database.state(), member.id),
    email: member.name,
    role: roles.with_rank(member.role),
    is_invited: member.invited,
    is_disabled: member.disabled,
    may_change: member.role < staff.role
      or (member.role == staff.role and staff.role >= Role.admin.rank() and member.id != staff.id),
  })
}

// Adds a member, and mails them a link. Until they've used it, inviting them again sends a new one.
// Checking the mail settings needs a port, which a transaction can't use. So this returns `After`,
// and Invitation's `save` is the transaction.
export mutation invite(_: Staff, name: UserName, email: Text, role: Role) -> After<Invitation, ()> {
  account_mail.check_can_send()
  After(Invitation { name, email, role })
}

data Invitation { name: UserName, email: Text, role: Role }

Invitation is backend.Change {
  fn save(self, staff: Staff, edit db: State, edit tx: Tx) {
    if @role is not :customer { roles.check_at_least(staff.role, :admin) }
    member = password_reset.invite(edit tx, @email, members.as_staff(staff), database)
    members.set_role(edit tx, member.id, @role.rank(), members.as_staff(staff), database)
    db.names.put(member.id, @name)
  }
}

export mutation withdraw(staff: Staff, edit db: State, edit tx: Tx, id: Text) {
  end_invitation(staff, edit db, edit tx, id)
}

// Removes someone who hasn't accepted, which ends their link and frees their address.
fn end_invitation(staff: Staff, edit db: State, edit tx: Tx, id: Str) {
  members.withdraw_invitation(edit tx, id, members.as_staff(staff), database)
  db.names.remove(id)
}

pub data EndedInvitation { name: Text, email: Text, role: Role }

export mutation set_role(
  staff: Staff,
  edit db: State,
  edit tx: Tx,
  id: Text,
  role: Role,
) -> List<EndedInvitation> {
  roles.check_at_least(staff.role, :admin)
  was = standing_of(tx, id)
  members.set_role(edit tx, id, role.rank(), members.as_staff(staff), database)
  end_invitations_if_removed(staff, edit db, edit tx, id, was)
}

// For someone who has left. They're signed out and can't sign in, and their copies are put back.
export mutation set_disabled(
  staff: Staff,
  edit db: State,
  edit tx: Tx,
  id: Text,
  is_disabled: Bool,
) -> List<EndedInvitation> {
  claim if succeeds and is_disabled { reservations.has_put_back_all(old db, db, id, tx.now) }
  claim if not is_disabled { identical(db, old db) }

  if not is_disabled {
    members.enable(edit tx, id, members.as_staff(staff), database)
    return []
  }

  was = standing_of(tx, id)
  members.disable(edit tx, id, members.as_staff(staff), database)
  reservations.put_back_all(edit db, staff, id, tx.now)
  end_invitations_if_removed(staff, edit db, edit tx, id, was)
}

// ## Removing an admin

// How much of an admin an account is. One who hasn't accepted has never been able to invite anyone,
// and one who is disabled needs only to be enabled again.
table Standing   | height: Int {
  not_admin      | 0
  disabled_admin | 1
  admin          | 2
}

fn standing_of(tx: Tx, id: Str) -> Standing {
  member = tx.members.get(id) else return :not_admin
  if member.invited or member.role < Role.admin.rank() { return :not_admin }
  if member.disabled { :disabled_admin } else { :admin }
}

// A change removes an admin if it leaves her standing lower than it `was`. So demoting a disabled
// admin counts, since it takes away the role that enabling her would give back. Disabling her again
// takes nothing away, and mustn't end the invitations that were sent since.
//
// Every invitation to the staff then ends, whoever sent it, since any admin can give an invitee a
// higher role.
fn end_invitations_if_removed(
  staff: Staff,
  edit db: State,
  edit tx: Tx,
  id: Str,
  was: Standing,
) -> List<EndedInvitation> {
  if standing_of(tx, id).height >= was.height { return [] }

  var ended = List<EndedInvitation>()
  for member in tx.members.list().items {
    role = roles.with_rank(member.role)
    if not member.invited or role is :customer { continue }
    ended.push(EndedInvitation { name: account.name_of(db, member.id), email: member.name, role })
    end_invitation(staff, edit db, edit tx, member.id)
  }

  ended
}
