// The rules about how a saved batch may change. `State.rules` proves them of every route and job.
import server/saved_state { Tx }
import ./access
import ./batch { Batch, Signature }
import ./duty { Duty }
import ./state { State }
import ./transmit

pub table Rule         | title: Literal {
  never_removed        | "a batch is never removed"
  moves_forward        | "a batch starts as a draft and only moves forward"
  cancel_is_final      | "a canceled batch never changes"
  safely_canceled      | "a batch is canceled only unsent or refused, and keeps its record"
  truly_canceled       | "a batch is canceled in person, by someone who may"
  contents_fixed       | "only a draft changes, and only by its drafter"
  numbered             | "each change to a draft raises its revision"
  truly_signed         | "a clerk drafts and an approver approves, in person"
  truly_taken_over     | "a clerk takes over a draft in person, and changes nothing else"
  writers_remembered   | "a batch remembers everyone who has had it or written in it"
  truly_sealed         | "a clerk seals in person, and the seal never changes"
  on_banks_word        | "a batch is transmitted only on the bank's word"
  acknowledged_by_bank | "only the bank acknowledges"
  truly_timed          | "a step's time is saved with it, and never changes"
  sends_remembered     | "a transmission is never forgotten"
  other_total_kept     | "a sealed batch never forgets that it has had total_differs"
  gets_a_job           | "a batch gets a job when it needs one"
  resumed_by_operator  | "only an operator resumes a stuck batch"
}

// What one change does to one batch. `was` is none if it adds it, and `now` if it removes it.
pub data Change {
  before: read State,
  tx: read Tx,
  reference: Str,
  was: read Batch?,
  now: read Batch?,
}

pub fn Change.keeps(self, rule: Rule) -> Bool {
  batch = @now else return rule is not :never_removed
  earlier = @was else return @may_add(rule, batch)
  match rule {
    :never_removed => true
    :moves_forward => moves_forward(earlier, batch)
    :cancel_is_final => earlier.status is not :canceled or batch == earlier
    :safely_canceled => safely_canceled(earlier, batch)
    :truly_canceled => @truly_canceled(earlier, batch)
    :contents_fixed => @contents_fixed(earlier, batch)
    :numbered => numbered(earlier, batch)
    :truly_signed => @truly_signed(earlier, batch)
    :truly_taken_over => @truly_taken_over(earlier, batch)
    :writers_remembered => @writers_remembered(earlier, batch)
    :truly_sealed => @truly_sealed(earlier, batch)
    :on_banks_word => @on_banks_word(earlier, batch)
    :acknowledged_by_bank => not acknowledges(earlier, batch) or access.is_by_bank(@tx)
    :truly_timed => @truly_timed(earlier, batch)
    :sends_remembered => sends_remembered(earlier, batch)
    :other_total_kept => other_total_kept(earlier, batch)
    :gets_a_job => @gets_a_job(earlier, batch)
    :resumed_by_operator => @resumed_by_operator(earlier, batch)
  }
}

// What each rule asks of a new batch. A draft meets the others.
fn Change.may_add(self, rule: Rule, batch: Batch) -> Bool {
  match rule {
    :moves_forward => batch.status is :draft
    :truly_canceled => batch.canceled is none
    :truly_signed => batch.drafted.by == @tx.user_id and @is_by(:clerk)
    :truly_taken_over => batch.taken_over_by.is_empty() and batch.drafter() == @tx.user_id
    :truly_sealed => batch.sealed is none
    :on_banks_word => batch.acceptance is none
    :truly_timed => batch.transmitted_at is none and batch.acknowledged_at is none
    else => true
  }
}

fn moves_forward(earlier: Batch, batch: Batch) -> Bool {
  match (earlier.status, batch.status) {
    (:draft, :approved) | (:approved, :sealed) => true
    (:sealed, :transmitted) | (:transmitted, :acknowledged) => true
    (:sealed, :acknowledged) => earlier.sends() > 0  // An early acknowledgment takes two steps.
    (:draft | :approved | :sealed, :canceled) => true
    else => batch.status == earlier.status
  }
}

// The other rules keep its contents, its seal and its times.
fn safely_canceled(earlier: Batch, batch: Batch) -> Bool {
  if not cancels(earlier, batch) { return true }
  is_unsent = earlier.sends() == 0 and not has_had_other_total(earlier)
  is_refused = earlier.transmission?.problem is some(:refused)
  can_be_stopped = earlier.status is :sealed and (is_unsent or is_refused)
  (earlier.status is :draft | :approved or can_be_stopped)
    and batch.approved == earlier.approved
    and batch.transmission == earlier.transmission
}

fn Change.truly_canceled(self, earlier: Batch, batch: Batch) -> Bool {
  if not cancels(earlier, batch) { return batch.canceled == earlier.canceled }
  signed = batch.canceled else return false
  may_cancel =
    @before.has_any_duty(@tx.user_id) and (earlier.status is not :sealed or @is_by(:operator))
  signed.by == @tx.user_id and signed.at == @tx.now and may_cancel
}

fn Change.contents_fixed(self, earlier: Batch, batch: Batch) -> Bool {
  is_revision = batch.status is :draft and @tx.user_id == earlier.drafter()
  is_unrevised = batch.contents == earlier.contents and batch.revision <= earlier.revision
  batch.drafted == earlier.drafted and (is_revision or is_unrevised)
}

// An approver names the revision that they read, so no two contents may share a number.
fn numbered(earlier: Batch, batch: Batch) -> Bool {
  (batch.status is :draft and batch.revision > earlier.revision)
    or (batch.revision == earlier.revision and batch.contents == earlier.contents)
}

// A Batch's own claims say that its drafter and its approver are two people, and this rule that
// they're the real ones.
fn Change.truly_signed(self, earlier: Batch, batch: Batch) -> Bool {
  if earlier.approved is not none { return batch.approved == earlier.approved }
  approval = batch.approved else return true
  approval.by == @tx.user_id and @is_by(:approver)
}

// The other rules keep the rest of a draft as it was.
fn Change.truly_taken_over(self, earlier: Batch, batch: Batch) -> Bool {
  if batch.taken_over_by == earlier.taken_over_by { return true }
  (earlier.status is :draft and batch.status is :draft)
    and (batch.contents == earlier.contents and batch.revision == earlier.revision)
    and (batch.drafter() == @tx.user_id and @is_by(:clerk))
    and batch.taken_over_by.all(id => id == @tx.user_id or earlier.taken_over_by.has(id))
}

// A Batch claims that nobody whom it remembers is its approver. So nobody approves what they wrote,
// whoever the other rules let write.
fn Change.writers_remembered(self, earlier: Batch, batch: Batch) -> Bool {
  is_known = @tx.user_id == batch.drafted.by or batch.taken_over_by.has(@tx.user_id)
  (is_known or batch.contents == earlier.contents)
    and earlier.taken_over_by.all(id => batch.taken_over_by.has(id))
}

fn Change.truly_sealed(self, earlier: Batch, batch: Batch) -> Bool {
  if not seals(earlier, batch) { return batch.sealed == earlier.sealed }
  batch.sealed == Signature { by: @tx.user_id, at: @tx.now } and @is_by(:clerk)
}

fn Change.on_banks_word(self, earlier: Batch, batch: Batch) -> Bool {
  if batch.status is not :transmitted or earlier.status is :transmitted {
    return batch.acceptance == earlier.acceptance
  }

  word = batch.acceptance else return false
  word.reference == @reference and word.total == batch.contents.total
}

fn Change.truly_timed(self, earlier: Batch, batch: Batch) -> Bool {
  now: Moment? = @tx.now
  transmitted_at = if transmits(earlier, batch) { now } else { earlier.transmitted_at }
  acknowledged_at = if acknowledges(earlier, batch) { now } else { earlier.acknowledged_at }
  batch.transmitted_at == transmitted_at and batch.acknowledged_at == acknowledged_at
}

fn sends_remembered(earlier: Batch, batch: Batch) -> Bool {
  begun = earlier.transmission else return true
  still = batch.transmission else return false
  still.began_at == begun.began_at and still.sends >= begun.sends
}

// Otherwise a retry would clear the way for a cancel, though the bank has the reference.
fn other_total_kept(earlier: Batch, batch: Batch) -> Bool {
  is_forgotten = has_had_other_total(earlier) and not has_had_other_total(batch)
  not is_forgotten or batch.status is not :sealed
}

// It then keeps that job, since `transmit.finish` claims not to end one that's still needed.
fn Change.gets_a_job(self, earlier: Batch, batch: Batch) -> Bool {
  earlier.needs_a_job() or not batch.needs_a_job() or transmit.job_count(@tx, @reference) != 0
}

fn Change.resumed_by_operator(self, earlier: Batch, batch: Batch) -> Bool {
  is_resumed = earlier.status is :sealed and not earlier.needs_a_job() and batch.needs_a_job()
  not is_resumed or @is_by(:operator)
}

fn Change.is_by(self, duty: Duty) -> Bool { @before.has_duty(@tx.user_id, duty) }

// Each of these is whether a change took that step, even if it went further.
fn seals(earlier: Batch, batch: Batch) -> Bool {
  earlier.status is :draft | :approved and batch.status is :sealed | :transmitted | :acknowledged
}

fn transmits(earlier: Batch, batch: Batch) -> Bool {
  earlier.status is :draft | :approved | :sealed and batch.status is :transmitted | :acknowledged
}

fn acknowledges(earlier: Batch, batch: Batch) -> Bool {
  earlier.status is not :acknowledged and batch.status is :acknowledged
}

fn cancels(earlier: Batch, batch: Batch) -> Bool {
  earlier.status is not :canceled and batch.status is :canceled
}

// Whether the bank has ever said that it has this batch's reference, with another total.
fn has_had_other_total(batch: Batch) -> Bool {
  batch.replaced_total_differs or batch.transmission?.problem is some(:total_differs)
}
