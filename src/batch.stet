// A batch of payments, and the steps of its life. Nothing here reads or saves anything.
import server/store
import ./contents { Contents }

// Who took a step, and when. `by` is a member's id.
pub data Signature { by: Text, at: Moment }

pub type Batch { pub readonly contents: Contents, pub readonly drafted: Signature }

pub Batch is store.Row
pub Batch is Equal

pub fn Batch.draft(take contents: Contents, drafted: Signature) -> Batch {
  Batch { contents, drafted }
}
