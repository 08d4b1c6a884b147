// Who may see and do what. An export that takes `Staff` is already closed to learners, and every
// other test of who is asking is here.
import calls
import ./roles { Role }

pub fn check_is_head(rank: Int) {
  if rank < Role.head.rank() { fail calls.forbidden("Only the head tutor can do that.") }
}
