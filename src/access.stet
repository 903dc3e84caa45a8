// Who may see and do what. Queries and mutations ask here, and don't test the user themselves.
import calls
import server/backend { User }
import ../share/roles { Role }
import ./state { State, officer_rank }

// Someone who belongs to the plant. Only `viewer` makes one, so no export can skip that test.
pub check Viewer { pub readonly id: Text, role: Role, pub readonly unit_id: Text? }

pub fn role_of(db: State, user: User) -> Role {
  if user.role >= officer_rank { return :officer }
  post = db.active_post(user.id) else return :waiting
  if post.is_supervisor { :supervisor } else { :crew }
}

pub fn viewer(db: State, user: User) -> Viewer {
  claim succeeds == (user.role >= officer_rank or db.active_post(user.id) is not none)

  role = role_of(db, user)
  if role is :waiting {
    fail calls.forbidden("Ask the safety officer to add you to your unit.").with_code("waiting")
  }

  Viewer { id: user.id, role, unit_id: db.active_post(user.id)?.unit_id }
}

pub fn Viewer.is_officer(self) -> Bool { @role is :officer }
