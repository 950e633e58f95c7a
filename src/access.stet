// Who may do what.
import error
import server/api_keys
import server/http { SignedIn }
import server/saved_state { Tx }
import ./batch { Signature }
import ./duty { Duty }
import ./state { State }

// Returns the signature of whoever is making this change, or fails if they don't have the duty. The
// test is inside the change, so a duty that was taken away a moment ago no longer counts.
pub fn sign_as(state: State, tx: Tx, duty: Duty) -> Signature {
  if not state.has_duty(tx.user_id, duty) {
    fail error.forbidden("This takes the duty of {duty}.", code: "not_your_duty")
  }

  Signature { by: tx.user_id, at: tx.now }
}

// The same, for a step that any duty allows.
pub fn sign_with_any_duty(state: State, tx: Tx) -> Signature {
  if not state.has_any_duty(tx.user_id) {
    fail error.forbidden("This takes a duty.", code: "not_your_duty")
  }

  Signature { by: tx.user_id, at: tx.now }
}

// The team that the bank's keys belong to.
pub const bank_team = "bank"

// Whether a change is made with a team's key, whose id server/api_keys begins this way. main.stet
// claims that the bank is the only team.
pub fn is_by_bank(tx: Tx) -> Bool { tx.user_id.starts_with("key:") }

pub fn require_bank(tx: Tx, caller: SignedIn<Text>) {
  claim succeeds == (is_by_bank(tx) and api_keys.team_of(tx.members, caller) == bank_team)

  if not is_by_bank(tx) or api_keys.team_of(tx.members, caller) != bank_team {
    fail error.forbidden()
  }
}
