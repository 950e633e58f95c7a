// What a member of the finance team may do. Everyone on it may read every batch.
import json { Json }

// A clerk drafts, takes over drafts and seals, and an approver approves. An operator retries a
// sealed batch, or cancels one that's unsent or was refused. Any of them cancels a batch that isn't
// sealed yet. One person may have several duties.
pub type Duty = clerk | approver | operator
pub Duty is Json
