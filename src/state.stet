// The stored data, and the rules that every change to it has to pass.
import error
import server/saved_state { Tx }
import server/store
import ./access
import ./batch { Batch, Refusal, Signature, Status }
import ./duty { Duty }
import ./replies
import ./transmit

pub type State {
  // By reference, which is also what the bank knows a batch by.
  pub batches: store.Table<Text, Batch, store.InMemory, BatchIndexes> = store.Table(),
  // By member's id. Everyone but an admin has a row.
  pub duties: store.Table<Text, List<Duty>> = store.Table(),
}

pub State is store.Tables

pub data BatchIndexes { status: store.Index<Text> }

BatchIndexes is store.Indexes<Text, Batch> {
  fn add_keys(edit self, _reference: Text, batch: Batch) { @status.add(batch.status.name) }
}

pub const admin_role = 1

pub fn State.has_duty(self, member_id: Str, duty: Duty) -> Bool {
  @duties.get(member_id) is some(duties) and duties.has(duty)
}

// Takes one step in a batch's life, and returns the batch as it then is.
pub fn State.step(edit self, reference: Str, step: fn(edit Batch) fails Refusal) -> Batch {
  earlier = @batches.get(reference)
    else fail error.new(404, "No batch has that reference.", code: "unknown_reference")

  var batch = copy earlier
  step(edit batch) catch refusal { fail replies.refused(refusal) }
  if batch != earlier { @batches.put(reference, batch) }  // A row can be megabytes long.
  batch
}

// Whether a change took a batch to this status, or past it.
fn reaches(status: Status, earlier: Batch, batch: Batch) -> Bool {
  earlier.status.step < status.step <= batch.status.step
}

pub const database = saved_state.Database<State>.new()

pub State is saved_state.Stored {
  keeps_members = true
  keeps_jobs = true

  fn rules(before: State, after: State, edit tx: Tx) {
    // A new table won't compile until it's listed here.
    State { batches, duties } = after

    by_admin = duties.all_changes(before.duties, (_, _, _) => tx.role >= admin_role)
    tx.guard_rule("only an admin gives or takes a duty", by_admin)

    none_removed = batches.all_changes(before.batches, (_, _, now) => now is not none)
    kept_batches = tx.keeps_rule("a batch is never removed", none_removed)
    proved require kept_batches

    forward = batches.all_changes(before.batches, (_, was, now) => {
      batch = now else return true
      earlier = was else return batch.status is :draft

      // An early acknowledgment takes two steps in one change.
      is_early = earlier.status is :sealed and earlier.sends() > 0 and batch.status is :acknowledged
      is_early or 0 <= batch.status.step - earlier.status.step <= 1
    })

    kept_forward = tx.keeps_rule("a batch starts as a draft and only moves forward", forward)
    proved require kept_forward

    contents_fixed = batches.all_changes(before.batches, (_, was, now) => {
      (some(earlier), some(batch)) = (was, now) else return true
      is_revision = batch.status is :draft and tx.user_id == earlier.drafted.by
      batch.drafted == earlier.drafted and (is_revision or batch.contents == earlier.contents)
    })

    kept_contents = tx.keeps_rule("only a draft changes, and only by its drafter", contents_fixed)
    proved require kept_contents

    // An approver names the revision that they read, so no two contents may share a number.
    numbered = batches.all_changes(before.batches, (_, was, now) => {
      (some(earlier), some(batch)) = (was, now) else return true
      if batch.status is :draft and batch.revision > earlier.revision { return true }
      batch.revision == earlier.revision and batch.contents == earlier.contents
    })

    kept_numbers = tx.keeps_rule("each change to a draft raises its revision", numbered)
    proved require kept_numbers

    // A Batch's own claims say that these are two people, and this that they're the real ones.
    truly_signed = batches.all_changes(before.batches, (_, was, now) => {
      batch = now else return true
      earlier =
        was else return batch.drafted.by == tx.user_id and before.has_duty(tx.user_id, :clerk)
      if earlier.approved is not none { return batch.approved == earlier.approved }
      approval = batch.approved else return true
      approval.by == tx.user_id and before.has_duty(tx.user_id, :approver)
    })

    kept_signatures =
      tx.keeps_rule("a clerk drafts and an approver approves, in person", truly_signed)
    proved require kept_signatures

    truly_sealed = batches.all_changes(before.batches, (_, was, now) => {
      batch = now else return true
      earlier = was else return batch.sealed is none
      if not reaches(:sealed, earlier, batch) { return batch.sealed == earlier.sealed }
      batch.sealed == Signature { by: tx.user_id, at: tx.now }
        and before.has_duty(tx.user_id, :clerk)
    })

    kept_seal = tx.keeps_rule("a clerk seals in person, and the seal never changes", truly_sealed)
    proved require kept_seal

    on_banks_word = batches.all_changes(before.batches, (reference, was, now) => {
      batch = now else return true
      earlier = was else return batch.acceptance is none
      if batch.status is not :transmitted or earlier.status is :transmitted {
        return batch.acceptance == earlier.acceptance
      }

      batch.acceptance is some(word)
        and word.reference == reference
        and word.total == batch.contents.total
    })

    kept_word = tx.keeps_rule("a batch is transmitted only on the bank's word", on_banks_word)
    proved require kept_word

    by_bank = batches.all_changes(before.batches, (_, was, now) => {
      (some(earlier), some(batch)) = (was, now) else return true
      not reaches(:acknowledged, earlier, batch) or access.is_by_bank(tx)
    })

    kept_by_bank = tx.keeps_rule("only the bank acknowledges", by_bank)
    proved require kept_by_bank

    truly_timed = batches.all_changes(before.batches, (_, was, now) => {
      batch = now else return true
      earlier = was else return batch.transmitted_at is none and batch.acknowledged_at is none
      transmitted_at: Moment? = if reaches(:transmitted, earlier, batch) {
        tx.now
      } else {
        earlier.transmitted_at
      }

      acknowledged_at: Moment? = if reaches(:acknowledged, earlier, batch) {
        tx.now
      } else {
        earlier.acknowledged_at
      }

      batch.transmitted_at == transmitted_at and batch.acknowledged_at == acknowledged_at
    })

    kept_times = tx.keeps_rule("a step's time is saved with it, and never changes", truly_timed)
    proved require kept_times

    sends_remembered = batches.all_changes(before.batches, (_, was, now) => {
      (some(earlier), some(batch)) = (was, now) else return true
      begun = earlier.transmission else return true
      batch.transmission is some(still)
        and still.began_at == begun.began_at
        and still.sends >= begun.sends
    })

    kept_sends = tx.keeps_rule("a transmission is never forgotten", sends_remembered)
    proved require kept_sends

    // It then keeps that job, since `transmit.finish` claims not to end one that's still needed.
    has_job = batches.all_changes(before.batches, (reference, was, now) => {
      batch = now else return true
      if was is some(earlier) and earlier.needs_a_job() { return true }
      not batch.needs_a_job() or transmit.job_count(tx, reference) != 0
    })

    kept_job = tx.keeps_rule("a batch gets a job when it needs one", has_job)
    proved require kept_job

    by_operator = batches.all_changes(before.batches, (_, was, now) => {
      (some(earlier), some(batch)) = (was, now) else return true
      is_resumed = earlier.status is :sealed and not earlier.needs_a_job() and batch.needs_a_job()
      not is_resumed or before.has_duty(tx.user_id, :operator)
    })

    kept_by_operator = tx.keeps_rule("only an operator resumes a stuck batch", by_operator)
    proved require kept_by_operator

    // `schedule` claims that it adds no second job. If there were one, this would stop its send.
    one_job = batches.all_changes(
      before.batches,
      (reference, _, _) => transmit.job_count(tx, reference) <= 1,
    )
    tx.guard_rule("a batch never has two jobs", one_job)
  }
}
