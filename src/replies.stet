// What callers are told about a batch, and about a step that was refused.
import error
import json { Json }
import ./batch { Batch, Refusal, Signature, Status }
import ./contents { Money }

pub data Summary is Json {
  reference: Text,
  title: Text,
  status: Status,
  revision: Int,
  payment_count: Int,
  total: Money,
  drafted: Signature,
  approved: Signature?,
  sealed: Signature?,
}

pub fn summary(reference: Str, batch: Batch) -> Summary {
  Summary {
    reference,
    title: batch.contents.title,
    status: batch.status,
    revision: batch.revision,
    payment_count: batch.contents.payments.size,
    total: batch.contents.total,
    drafted: batch.drafted,
    approved: batch.approved,
    sealed: batch.sealed,
  }
}

pub fn refused(refusal: Refusal) -> error.Error {
  match refusal {
    :wrong_status(status) => error.conflict("The batch's status is {status}.", code: "wrong_status")
    :not_the_drafter =>
      error.forbidden("Only its drafter revises a batch.", code: "not_the_drafter")
    :own_batch => error.forbidden("Someone else has to approve your batch.", code: "own_batch")
    :stale_revision => error.conflict("That isn't the draft's revision.", code: "stale_revision")
  }
}
