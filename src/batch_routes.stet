// The routes by which the finance team works on batches.
import error
import json { Json }
import server/http { Accepted, Created, Reply, Request, Response, SignedIn }
import server/verbs { Verbs }
import ./access
import ./batch { Batch, Cancellation }
import ./contents { Contents }
import ./invoices
import ./legible { NewPayments, NewLabel }
import ./replies { summary }
import ./state { State, database }
import ./transmit

// This has room for the most payments, each with its longest texts, all escaped.
const whole_batch = http.Options { max_body: 40 << 20 }

pub fn add_routes(edit router: http.Router<Text>) {
  router.with(whole_batch, group => {
    group.write("POST /batches", draft)
    group.write("PUT /batches/:reference", revise)
  })

  router.write("POST /batches/:reference/take-over", take_over)
  router.write("POST /batches/:reference/approve", approve)
  router.write("POST /batches/:reference/seal", seal)
  router.write("POST /batches/:reference/retry", retry)
  router.write("POST /batches/:reference/cancel", cancel)
}

data Draft is Json { title: NewLabel, payments: NewPayments }

fn Draft.contents(self) -> Contents {
  Contents.of(@title, copy @payments)
    else fail error.bad_request("The payments add up to too much.", code: "total_too_large")
}

fn draft(caller: SignedIn<Text>, request: Request, wanted: Draft) -> Response {
  contents = wanted.contents()
  database.write(request, caller, (state, tx) => {
    drafted = access.sign_as(state, tx, :clerk)
    reference = tx.new_id()
    if state.batches.has(reference) { panic("a new id is no batch's reference") }
    batch = Batch.draft(contents, drafted)
    if save_unless_clash(edit state, reference, batch) is some(refusal) { return refusal }
    Created(summary(reference, batch)).respond()
  })
}

fn revise(caller: SignedIn<Text>, request: Request, reference: Str, wanted: Draft) -> Response {
  contents = wanted.contents()
  database.write(request, caller, (state, tx) => {
    clerk = access.sign_as(state, tx, :clerk)
    var batch = state.batch(reference)
    batch.revise(clerk.by, contents) catch refusal { fail replies.refused(refusal) }
    if save_unless_clash(edit state, reference, batch) is some(refusal) { return refusal }
    replies.show(reference, batch)
  })
}

// Saves a new or revised draft. If that would leave an invoice wrong, it returns the 409 instead.
fn save_unless_clash(edit state: State, reference: Str, batch: Batch) -> Response? {
  spec rows = (old state).batches.contents()
  spec if_saved = rows.with_entry(reference, batch)
  claim (result is none) == invoices.has_no_problem(if_saved, reference)
  claim if result is not none { not invoices.is_sound(if_saved) }
  claim invoices.is_checked(rows, state.batches.contents())

  clashes = invoices.clashes(state.batches, reference, batch)
  if not clashes.is_empty() {
    return replies.invoice_clash(state.batches, reference, clashes)
  }

  state.batches.put(reference, batch)
  proof invoices.is_as_foreseen(rows, state.batches.contents(), reference, batch)
  none
}

fn take_over(caller: SignedIn<Text>, request: Request, reference: Str) -> Response {
  database.write(request, caller, (state, tx) => {
    clerk = access.sign_as(state, tx, :clerk)
    replies.show(reference, state.step(reference, batch => batch.take_over(clerk.by)))
  })
}

// The revision that the approver read. The drafter may have changed the payments since.
data Approval is Json { revision: Int }

fn approve(caller: SignedIn<Text>, request: Request, reference: Str, read: Approval) -> Response {
  // It approves only the batch and the revision that the approver named.
  claim before State.step(_, stepped, _) { stepped == reference }
  claim before Batch.approve(_, _, revision) { revision == read.revision }

  database.write(request, caller, (state, tx) => {
    approval = access.sign_as(state, tx, :approver)
    replies.show(reference, state.step(reference, batch => batch.approve(approval, read.revision)))
  })
}

fn seal(caller: SignedIn<Text>, request: Request, reference: Str) -> Response {
  database.write(request, caller, (state, tx) => {
    signature = access.sign_as(state, tx, :clerk)
    sealed = state.step(reference, batch => batch.seal(signature))
    transmit.schedule(edit tx, reference)
    replies.show(reference, sealed)
  })
}

// This only brings the next try forward. That asks the bank first, as every try does.
fn retry(caller: SignedIn<Text>, request: Request, reference: Str) -> Response {
  database.write(request, caller, (state, tx) => {
    _ = access.sign_as(state, tx, :operator)
    batch = state.step(reference, batch => batch.retry())
    transmit.hasten(edit state, edit tx, reference)
    Accepted(summary(reference, batch)).respond()
  })
}

data Grounds is Json { reason: NewLabel }

fn cancel(caller: SignedIn<Text>, request: Request, reference: Str, given: Grounds) -> Response {
  database.write(request, caller, (state, tx) => {
    signature = access.sign_with_any_duty(state, tx)
    cancellation = Cancellation { by: signature.by, at: signature.at, reason: given.reason }
    is_operator = state.has_duty(signature.by, :operator)
    replies.show(reference, state.step(reference, batch => batch.cancel(cancellation, is_operator)))
  })
}
