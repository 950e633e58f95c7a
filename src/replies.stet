// What callers are told about a batch, and about a step that was refused.
import error
import json { Json }
import server/http
import ./batch { Batch, Cancellation, Refusal, Signature, Status, Transmission }
import ./contents { Money }
import ./invoices { Clash }
import ./state { Batches }

pub data Summary is Json {
  reference: Text,
  title: Text,
  status: Status,
  revision: Int,
  payment_count: Int,
  without_invoice: Int,
  total: Money,
  drafter: Text,
  drafted: Signature,
  approved: Signature?,
  sealed: Signature?,
  transmission: Transmission?,
  transmitted_at: Moment?,
  acknowledged_at: Moment?,
  canceled: Cancellation?,
}

pub fn summary(reference: Str, batch: Batch) -> Summary {
  Summary {
    reference,
    title: batch.contents.title,
    status: batch.status,
    revision: batch.revision,
    payment_count: batch.contents.payments.size,
    without_invoice: batch.contents.payments.size - batch.contents.with_invoice,
    total: batch.contents.total,
    drafter: batch.drafter(),
    drafted: batch.drafted,
    approved: batch.approved,
    sealed: batch.sealed,
    transmission: batch.transmission,
    transmitted_at: batch.transmitted_at,
    acknowledged_at: batch.acknowledged_at,
    canceled: batch.canceled,
  }
}

pub fn show(reference: Str, batch: Batch) -> http.Response {
  http.json_of(200, summary(reference, batch))
}

pub fn refused(refusal: Refusal) -> error.Error {
  match refusal {
    :wrong_status(status) => error.conflict("The batch's status is {status}.", code: "wrong_status")
    :not_the_drafter =>
      error.forbidden("Only its drafter revises a batch.", code: "not_the_drafter")
    :own_batch => error.forbidden("Someone else has to approve your batch.", code: "own_batch")
    :stale_revision => error.conflict("That isn't the draft's revision.", code: "stale_revision")
    :not_sent => error.conflict("The batch hasn't been sent to the bank.", code: "not_sent")
    :sent_meanwhile => error.conflict("The batch was sent meanwhile.", code: "sent_meanwhile")
    :wrong_total => error.conflict("That isn't the batch's total.", code: "wrong_total")
    :may_be_at_bank => error.conflict("The bank may have the batch.", code: "may_be_at_bank")
    :not_an_operator =>
      error.forbidden("Only an operator cancels a sealed batch.", code: "not_your_duty")
    :canceled => error.conflict("The batch was canceled.", code: "canceled")
  }
}

const max_clashes_shown = 100

data ShownClash is Json { payment: Int, problem: invoices.Problem, batches: List<Text> }
data Clashes is Json { error: Text, message: Text, clash_count: Int, clashes: List<ShownClash> }

// The refusal of a draft that has these clashes. It's a response, since an error can't list them.
pub fn invoice_clash(batches: Batches, reference: Str, found: [Clash]) -> http.Response {
  clashes = found.first_items(max_clashes_shown).map(clash => {
    others = invoices.batches_toward(batches, clash.invoice).filter(it => it != reference)
    ShownClash { payment: clash.payment, problem: clash.problem, batches: others }
  })

  message = "An invoice would have two totals, or be paid beyond its total."
  body = Clashes { error: "invoice_clash", message, clash_count: found.size, clashes }
  http.json(409, json.encode(body))
}
