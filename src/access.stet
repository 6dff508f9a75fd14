// Who may see and do what. An export that takes `Staff` is only for guides and admins, and every
// other test of who is calling is here.
import ./roles { Role }

// An admin can do all that a guide can.
pub fn is_guide(rank: Int) -> Bool { rank >= Role.guide.rank() }
