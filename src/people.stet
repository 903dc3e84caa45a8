// What safety officers do to people's accounts. They can demote or disable each other, but not
// themselves, so one is always left.
//
// Nothing here sets a password or an address, since whoever can do that can sign in as anyone.
// People choose their own passwords, by a link that's mailed to them.
import calls { Edit }
import server/backend { After, Staff, Tx }
import server/members { Member }
import server/password_reset
import ../share/roles { Role }
import ./account_mail
import ./records { Post, UserName }
import ./state { database, State, officer_rank }
import ./texts { check_filled_in }

// If the role went to whoever joined first, a stranger could take over a new server. If no officer
// can sign in, a new ADMIN_EMAIL adds another, who can then disable the old ones.
pub fn add_first_officer() {
  members.add_admin_from_env_with(
    "ADMIN_EMAIL",
    "ADMIN_PASSWORD",
    database,
    officer_rank,
    (draft, officer) => {
      save_name(edit draft.state, officer.id, "Safety Officer") catch _ { panic("it's filled in") }
    },
  )
}

// What an officer says about someone. The unit is ignored for a role that has none.
pub data Placement { name: UserName, role: Role = :crew, unit_id: Text? = none }

pub data Person {
  key id: Text,
  email: Text,
  placement: Placement,
  is_invited: Bool,
  is_disabled: Bool,
  is_me: Bool,
}

export query list(staff: Staff) -> List<Person> {
  database.members().list().items.map(member => Person {
    id: member.id,
    email: member.name,
    placement: placement_of(database.state(), member),
    is_invited: member.invited,
    is_disabled: member.disabled,
    is_me: member.id == staff.id,
  })
}

fn placement_of(db: State, member: Member) -> Placement {
  name = db.names.get(member.id) else panic("every account is made with a name")
  if member.role >= officer_rank { return Placement { name, role: :officer } }
  post = db.posts.get(member.id) else return Placement { name, role: :waiting }
  role: Role = if post.is_supervisor { :supervisor } else { :crew }
  Placement { name, role, unit_id: post.unit_id }
}

// Adds an account, and mails a link. Until that's used, inviting them again sends a new one.
// Checking the mail settings needs a port, which a transaction can't use. So this returns `After`,
// and Invitation's `save` is the transaction.
export mutation invite(_: Staff, placement: Placement, email: Text) -> After<Invitation, ()> {
  account_mail.check_can_send()
  After(Invitation { placement, email })
}

data Invitation { placement: Placement, email: Text }

Invitation is backend.Change {
  fn save(self, staff: Staff, edit db: State, edit tx: Tx) {
    member = password_reset.invite(edit tx, @email, members.as_staff(staff), database)
    save_placement(staff, edit db, edit tx, member, @placement)
  }
}

export mutation place(
  staff: Staff,
  edit db: State,
  edit tx: Tx,
  id: Text,
  change: Edit<Placement>,
) -> Placement {
  member = find_member(tx, id)
  placement = change.over(placement_of(db, member))
  if id == staff.id and placement.role is not :officer {
    fail calls.forbidden("Only another safety officer can change your role.")
  }

  save_placement(staff, edit db, edit tx, member, placement)
  placement_of(db, find_member(tx, id))
}

fn find_member(tx: Tx, id: Str) -> Member {
  tx.members.get(id) else fail calls.not_found("That person no longer has an account.")
}

fn save_placement(staff: Staff, edit db: State, edit tx: Tx, member: Member, placement: Placement) {
  rank = if placement.role is :officer { officer_rank } else { 0 }
  if rank != member.role {
    members.set_role(edit tx, member.id, rank, members.as_staff(staff), database)
  }

  save_name(edit db, member.id, placement.name)
  if not placement.role.has_unit { return db.posts.remove(member.id) }
  if member.disabled {
    fail calls.invalid("Enable their account before you give them a unit.")
  }

  unit_id = placement.unit_id else ""
  if not db.units.has(unit_id) { fail calls.invalid("Choose their unit.", field: "unit_id") }
  db.posts.put(member.id, Post { unit_id, is_supervisor: placement.role is :supervisor })
}

fn save_name(edit db: State, id: Str, name: UserName) {
  check_filled_in(name, "name")
  db.names.put(id, name)
}

// Removes someone who hasn't accepted, which ends their link and frees their address.
export mutation withdraw(staff: Staff, edit db: State, edit tx: Tx, id: Text) {
  members.withdraw_invitation(edit tx, id, members.as_staff(staff), database)
  db.names.remove(id)
  db.posts.remove(id)
}

// This is for someone who has left. They lose their post and can't sign in, but what they wrote and
// endorsed stays.
export mutation set_disabled(
  staff: Staff,
  edit db: State,
  edit tx: Tx,
  id: Text,
  is_disabled: Bool,
) {
  if is_disabled {
    members.disable(edit tx, id, members.as_staff(staff), database)
    db.posts.remove(id)
  } else {
    members.enable(edit tx, id, members.as_staff(staff), database)
  }
}
