// What staff and admins do to other people's accounts. Each can change those of a lower rank, and
// admins can also demote or disable each other. Nobody can change their own, so an admin is always
// left.
//
// Nothing here sets a password or an address, since whoever can do that can sign in as anyone, and
// read what's private to them. People choose their own passwords, by a link that's mailed to them.
import server/backend { After, Staff, Tx, User }
import server/members
import server/password_reset
import ./access
import ./account
import ./account { UserName }
import ./account_mail
import ./book
import ./follow_ups
import ./project { Project }
import ./roles
import ./roles { Role }
import ./state { database, State }

// If the role went to whoever joined first, a stranger could take over a new server. If no admin
// can sign in, a new ADMIN_EMAIL adds another, who can then disable the old ones.
pub fn add_first_admin() {
  members.add_admin_from_env_with(
    "ADMIN_EMAIL",
    "ADMIN_PASSWORD",
    database,
    Role.admin.rank(),
    (draft, admin) => { draft.state.names.insert(admin.id, "Admin") },
  )
}

pub data Person {
  key id: Text,
  name: Text,
  email: Text,
  role: Role,
  is_invited: Bool,
  is_disabled: Bool,
  may_change: Bool,
}

export query list(staff: Staff) -> List<Person> {
  database.members().list().items.map(member => Person {
    id: member.id,
    name: account.name_of(database.state(), member.id),
    email: member.name,
    role: roles.with_rank(member.role),
    is_invited: member.invited,
    is_disabled: member.disabled,
    may_change: member.role < staff.role
      or (member.role == staff.role and staff.role >= Role.admin.rank() and member.id != staff.id),
  })
}

// Adds a member, and mails them a link. Until they've used it, inviting them again sends a new one.
// Checking the mail settings needs a port, which a transaction can't use. So this returns `After`,
// and Invitation's `save` is the transaction.
export mutation invite(_: Staff, name: UserName, email: Text, role: Role) -> After<Invitation, ()> {
  account_mail.check_can_send()
  After(Invitation { name, email, role })
}

data Invitation { name: UserName, email: Text, role: Role }

Invitation is backend.Change {
  fn save(self, staff: Staff, edit db: State, edit tx: Tx) {
    if @role is not :estimator { roles.check_at_least(staff.role, :admin) }
    member = password_reset.invite(edit tx, @email, members.as_staff(staff), database)
    members.set_role(edit tx, member.id, @role.rank(), members.as_staff(staff), database)
    db.names.put(member.id, @name)
  }
}

// Removes someone who hasn't accepted, which ends their link and frees their address.
export mutation withdraw(staff: Staff, edit db: State, edit tx: Tx, id: Text) {
  members.withdraw_invitation(edit tx, id, members.as_staff(staff), database)
  db.names.remove(id)
}

export mutation set_role(staff: Staff, edit _db: State, edit tx: Tx, id: Text, role: Role) {
  roles.check_at_least(staff.role, :admin)
  members.set_role(edit tx, id, role.rank(), members.as_staff(staff), database)
}

// For someone who has left. They're signed out and can't sign in, and their rows stay. Returns how
// many of their projects have passed to the caller.
export mutation set_disabled(
  staff: Staff,
  edit db: State,
  edit tx: Tx,
  id: Text,
  is_disabled: Bool,
) -> Int {
  // A leaver's projects that are under way get a new chaser, and nothing else about them changes.
  claim if succeeds {
    every project_id: Text {
      has_passed(old db, db, project_id, from: id, to: if is_disabled { tx.user_id } else { id })
    }
  }

  claim if succeeds { book.is_recorded(old db, db, tx.user_id) }

  if not is_disabled {
    members.enable(edit tx, id, members.as_staff(staff), database)
    return 0
  }

  members.disable(edit tx, id, members.as_staff(staff), database)
  user = User.of_staff(staff)
  project_ids = access.project_ids(db, user)
  var passed = 0
  for project_id in project_ids {
    invariant every other: Text {
      has_passed(old db, db, other, from: id, to: if _rest.has(other) { id } else { tx.user_id })
    }

    invariant book.is_recorded(old db, db, tx.user_id)

    saved = access.project(db, user, project_id)
    if saved.chaser_id != id or saved.sale.is_over() { continue }
    follow_ups.take_over(edit db, edit tx, user, project_id)
    passed += 1
  }

  passed
}

// Whether a project is just as it was, except that if `from` chased it while it was under way, `to`
// now does.
spec fn has_passed(before: State, after: State, project_id: Str, from: Str, to: Str) -> Bool {
  if book.project_of(before, project_id) is some(was)
      and was.chaser_id == from
      and not was.sale.is_over() {
    book.project_of(after, project_id) is some(now)
      and identical(now, Project { ..was, chaser_id: to })
  } else {
    identical(after.projects.row(project_id), before.projects.row(project_id))
  }
}
