// Who may do what.
import error
import server/api_keys
import server/http { SignedIn }
import server/saved_state { Tx }
import ./batch { Signature }
import ./duty { Duty }
import ./state { State }

// Returns the signature of whoever is making this change, or fails if they don't have the duty. The
// test is inside the change, so a duty that was taken away a moment ago no longer counts.
pub fn sign_as(state: State, tx: Tx, duty: Duty) -> Signature {
  if not state.has_duty(tx.user_id, duty) {
    fail error.forbidden("This takes the duty of {duty}.", code: "not_your_duty")
  }

  Signature { by: tx.user_id, at: tx.now }
}

// The team that the bank's keys belong to.
pub const bank_team = "bank"

pub fn require_bank(tx: Tx, caller: SignedIn<Text>) {
  if api_keys.team_of(tx.members, caller) != bank_team { fail error.forbidden() }
}
