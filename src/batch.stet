// A batch of payments, and the steps of its life. Nothing here reads or saves anything.
import json { Json }
import server/store
import ./bank { Acceptance, Problem }
import ./contents { Contents, Label, Money }

pub type Status = draft | approved | sealed | transmitted | acknowledged | canceled
pub Status is Json

// Who took a step, and when. `by` is a member's id.
pub data Signature is Json { by: Text, at: Moment }

pub data Cancellation is Json { by: Text, at: Moment, reason: Label }

// `sends` counts the times that the batch may have been sent. Each is counted before it starts.
// `problem` is why the latest try failed.
pub data Transmission is Json { began_at: Moment, sends: Size = 0, problem: Problem? = none }

pub type Batch {
  pub readonly contents: Contents,
  pub readonly status: Status = :draft,
  // Goes up each time the draft is revised, so that an approver can say which one they read.
  pub readonly revision: Int = 1,
  // Who started it, and when. `drafter()` is who has it now.
  pub readonly drafted: Signature,
  // The id of each clerk who has taken it over, once each, with the latest last.
  pub readonly taken_over_by: List<Text> = [],
  pub readonly approved: Signature? = none,
  pub readonly sealed: Signature? = none,
  pub readonly transmission: Transmission? = none,
  // Whether `set_problem` has ever replaced or cleared the problem `total_differs`. To count the
  // present problem too, ask `has_had_total_differs`.
  pub readonly replaced_total_differs: Bool = false,
  // The bank's word that made it `transmitted`. It has none if an acknowledgment came first, or if
  // it was transmitted before these were kept.
  pub readonly acceptance: Acceptance? = none,
  pub readonly transmitted_at: Moment? = none,
  pub readonly acknowledged_at: Moment? = none,
  pub readonly canceled: Cancellation? = none,
}
  // Every batch that has gone on from draft was approved, and by none of its drafters.
  claim @status is :canceled or (@approved is none) == (@status is :draft)
  claim if @approved is some(approval) { approval.by != @drafted.by }
  claim if @approved is some(approval) { not @taken_over_by.has(approval.by) }
  // The bank hears only of sealed batches, and none gets further without it.
  claim if @transmission is not none { @status is not :draft | :approved }
  claim if @status is :transmitted | :acknowledged { @transmission is not none }
  // No other step acknowledges a batch.
  claim every method except [acknowledge] {
    (@status is :acknowledged) == (old @status is :acknowledged)
  }

pub Batch is store.Row { replaced_total_differs as "total_differed" }
pub Batch is Equal

// Why a step can't be taken.
pub type Refusal =
  | wrong_status(Status)
  | not_the_drafter
  | own_batch
  | stale_revision
  | not_sent
  | sent_meanwhile
  | wrong_total
  | may_be_at_bank
  | not_an_operator
  | canceled

pub fn Batch.draft(take contents: Contents, drafted: Signature) -> Batch {
  Batch { contents, drafted }
}

// The id of the clerk who has it now, or had it last.
pub fn Batch.drafter(self) -> Text { @taken_over_by.last() else @drafted.by }

pub fn Batch.has_had_drafter(self, id: Text) -> Bool { id == @drafted.by or @taken_over_by.has(id) }

// The earlier drafters are remembered, since the payments may still be theirs.
pub fn Batch.take_over(edit self, by: Text) {
  claim succeeds == (old @status is :draft)
  claim if succeeds { @drafter() == by }
  claim if fails or by == (old self).drafter() { identical(self, old self) }

  if @status is not :draft { fail Refusal.wrong_status(@status) }
  if by == @drafter() { return }
  @taken_over_by.retain(id => id != by)
  @taken_over_by.push(by)
}

// Only the drafter may revise, or an approver could write the payments that they then approve.
pub fn Batch.revise(edit self, by: Str, take contents: Contents) {
  claim succeeds == (old @status is :draft and by == (old self).drafter())
  claim if succeeds { @revision > old @revision }

  if @status is not :draft { fail Refusal.wrong_status(@status) }
  if by != @drafter() { fail Refusal.not_the_drafter }
  @contents = contents
  @revision += 1
}

pub fn Batch.approve(edit self, approval: Signature, revision_read: Int) {
  spec is_own = approval.by == old @drafted.by or (old @taken_over_by).has(approval.by)
  claim succeeds == (old @status is :draft and not is_own and revision_read == old @revision)
  claim if succeeds { @status is :approved and @approved == approval }
  claim @contents == old @contents

  if @status is not :draft { fail Refusal.wrong_status(@status) }
  if @has_had_drafter(approval.by) { fail Refusal.own_batch }
  if revision_read != @revision { fail Refusal.stale_revision }
  @approved = approval
  @status = :approved
}

pub fn Batch.seal(edit self, signature: Signature) {
  claim succeeds == (old @status is :approved)
  claim if succeeds { @status is :sealed }

  if @status is not :approved { fail Refusal.wrong_status(@status) }
  @sealed = signature
  @status = :sealed
}

pub fn Batch.sends(self) -> Int { @transmission?.sends else 0 }

// Whether it's the service that has to act next, and not a person or the bank.
pub fn Batch.needs_a_job(self) -> Bool {
  claim result
    == (@status is :sealed and @transmission?.problem is not some(:refused | :total_differs))

  @status is :sealed and not (@transmission?.problem is some(problem) and problem.needs_a_person)
}

// This does nothing if the transmission has already begun, or the batch has been canceled.
pub fn Batch.begin_transmission(edit self, now: Moment) {
  claim if succeeds { @transmission is not none or @status is :canceled }

  if @status is :canceled { return }
  if @status is :draft | :approved { fail Refusal.wrong_status(@status) }
  if @transmission is none { @transmission = Transmission { began_at: now } }
}

// `earlier_sends` is the count that the sender went by when it decided that a send was safe.
pub fn Batch.count_send(edit self, earlier_sends: Int) {
  claim if succeeds { @status is :sealed and old @sends() == earlier_sends }
  claim if succeeds { @sends() == earlier_sends + 1 }

  if @status is not :sealed { fail Refusal.wrong_status(@status) }
  edit transmission = @transmission else fail Refusal.not_sent
  if transmission.sends != earlier_sends { fail Refusal.sent_meanwhile }
  transmission.sends += 1
}

// Whether `total_differs` is its problem now, or was before.
fn Batch.has_had_total_differs(self) -> Bool {
  @transmission?.problem is some(:total_differs) or @replaced_total_differs
}

// Replaces a sealed batch's problem, but remembers a `total_differs`, since the bank may still have
// that reference. This does nothing once the batch has left `sealed`.
pub fn Batch.set_problem(edit self, problem: Problem?) {
  if @status is not :sealed { return }
  if @transmission?.problem is some(:total_differs) { @replaced_total_differs = true }
  if edit @transmission is some(transmission) { transmission.problem = problem }
}

pub fn Batch.retry(edit self) {
  if @status is not :sealed { fail Refusal.wrong_status(@status) }
  @set_problem(none)
}

// Whether the bank may have this sealed batch, or may yet get it from a send that has begun. A send
// follows the bank's word that no earlier one arrived, so its refusal rules that out until a retry.
fn Batch.may_be_at_bank(self) -> Bool {
  if @transmission?.problem is some(:refused) { return false }
  @sends() > 0 or @has_had_total_differs()
}

// Stops the batch for good. A try that's under way then can't count a send, and so makes none.
pub fn Batch.cancel(edit self, take cancellation: Cancellation, is_operator: Bool) {
  spec problem = (old @transmission)?.problem
  spec is_unsent = (old self).sends() == 0
    and problem is not some(:total_differs)
    and not old @replaced_total_differs
  spec can_be_stopped = old @status is :sealed and (is_unsent or problem is some(:refused))
  claim succeeds == (old @status is :draft | :approved or (can_be_stopped and is_operator))

  match @status {
    :draft | :approved => {}
    :sealed => {
      if @may_be_at_bank() { fail Refusal.may_be_at_bank }
      if not is_operator { fail Refusal.not_an_operator }
    }
    :transmitted | :acknowledged | :canceled => fail Refusal.wrong_status(@status)
  }

  @canceled = cancellation
  @status = :canceled
}

// This does nothing if the batch is already known to be at the bank.
pub fn Batch.mark_transmitted(edit self, take acceptance: Acceptance, now: Moment) {
  spec has_begun = old @transmission is not none and old @status is not :canceled
  claim succeeds == (has_begun and acceptance.total == old @contents.total)
  claim if succeeds { @status is :transmitted | :acknowledged }

  if @status is :canceled { fail Refusal.canceled }
  if @transmission is none { fail Refusal.not_sent }
  if acceptance.total != @contents.total { fail Refusal.wrong_total }
  if @status is not :sealed { return }
  @acceptance = acceptance
  @end_transmission(now)
}

fn Batch.end_transmission(edit self, now: Moment) {
  require @status is :sealed and @transmission is not none

  @set_problem(none)
  @transmitted_at = now
  @status = :transmitted
}

// An acknowledgment can arrive before the bank's reply to the batch, or when that reply was lost.
// It then also shows that the batch was transmitted, even if the bank had refused it. A repeat
// changes nothing.
pub fn Batch.acknowledge(edit self, total: Money, now: Moment) {
  spec was_sent = old @status is :transmitted | :acknowledged or (old self).sends() > 0
  claim succeeds == (was_sent and old @status is not :canceled and total == old @contents.total)
  claim if succeeds { @status is :acknowledged } else { identical(self, old self) }

  if @status is :canceled { fail Refusal.canceled }
  if @status is :draft | :approved | :sealed and @sends() == 0 { fail Refusal.not_sent }
  if total != @contents.total { fail Refusal.wrong_total }
  if @status is :acknowledged { return }
  if @status is :sealed { @end_transmission(now) }
  @acknowledged_at = now
  @status = :acknowledged
}
