// Who may see and do what. An export that takes `Staff` is only for guides and admins, and every
// other test of who is calling is here.
import calls { CallError }
import server/backend { User }
import server/private_rows
import ./roles { Role }
import ./rows { Spot }
import ./state { State }

// An admin can do all that a guide can.
pub fn is_guide(rank: Int) -> Bool { rank >= Role.guide.rank() }

pub fn check_is_guest(user: User) {
  if is_guide(user.role) { fail calls.forbidden("That's only for guests.") }
}

pub fn needs_stay() -> CallError {
  calls.invalid("Enter your departure date first, under Tonight.")
}

// Returns where to find a guest, or "" if the user may not know.
pub fn spot(db: State, user_id: Str, rank: Int, guest_id: Str) -> Spot {
  claim result == "" or guest_id == user_id or is_guide(rank)

  if guest_id != user_id and not is_guide(rank) { return "" }
  stored = db.spots.get(guest_id) else return ""
  stored.read(private_rows.read_as(guest_id)) else ""
}
