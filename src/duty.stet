// What a member of the finance team may do. Everyone on it may read every batch.
import json { Json }

// A clerk drafts, takes over drafts and seals, an approver approves, and an operator retries a
// transmission or cancels a refused one. Any of them cancels a batch that isn't sealed. One person
// may have several duties.
pub type Duty = clerk | approver | operator
pub Duty is Json
