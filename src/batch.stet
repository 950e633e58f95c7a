// A batch of payments, and the steps of its life. Nothing here reads or saves anything.
import json { Json }
import server/store
import ./contents { Contents }

pub table Status | step: Int {
  draft          | 1
  approved       | 2
  sealed         | 3
  transmitted    | 4
  acknowledged   | 5
}

pub Status is Json

// Who took a step, and when. `by` is a member's id.
pub data Signature is Json { by: Text, at: Moment }

pub type Batch {
  pub readonly contents: Contents,
  pub readonly status: Status = :draft,
  // Goes up each time the draft is revised, so that an approver can say which one they read.
  pub readonly revision: Int = 1,
  pub readonly drafted: Signature,
  pub readonly approved: Signature? = none,
  pub readonly sealed: Signature? = none,
}
  // Every batch that has left draft was approved, and not by its drafter.
  claim (@approved is none) == (@status is :draft)
  claim if @approved is some(approval) { approval.by != @drafted.by }

pub Batch is store.Row
pub Batch is Equal

// Why a step can't be taken.
pub type Refusal = wrong_status(Status) | not_the_drafter | own_batch | stale_revision

pub fn Batch.draft(take contents: Contents, drafted: Signature) -> Batch {
  Batch { contents, drafted }
}

// Only the drafter may revise, or an approver could write the payments that they then approve.
pub fn Batch.revise(edit self, by: Str, take contents: Contents) {
  claim succeeds == (old @status is :draft and by == old @drafted.by)
  claim if succeeds { @revision > old @revision }

  if @status is not :draft { fail Refusal.wrong_status(@status) }
  if by != @drafted.by { fail Refusal.not_the_drafter }
  @contents = contents
  @revision += 1
}

pub fn Batch.approve(edit self, approval: Signature, revision_read: Int) {
  claim succeeds
    == (old @status is :draft and approval.by != old @drafted.by and revision_read == old @revision)
  claim if succeeds { @status is :approved and @approved == approval }
  claim @contents == old @contents

  if @status is not :draft { fail Refusal.wrong_status(@status) }
  if approval.by == @drafted.by { fail Refusal.own_batch }
  if revision_read != @revision { fail Refusal.stale_revision }
  @approved = approval
  @status = :approved
}

pub fn Batch.seal(edit self, signature: Signature) {
  claim succeeds == (old @status is :approved)
  claim if succeeds { @status is :sealed }

  if @status is not :approved { fail Refusal.wrong_status(@status) }
  @sealed = signature
  @status = :sealed
}
