// The stored data, and the rules that every change to it has to pass.
import error
import server/saved_state { Tx }
import server/store
import ./batch { Batch, Refusal }
import ./batch_rules { Change, Rule }
import ./duty { Duty }
import ./invoices { Invoice, invoice_of }
import ./replies
import ./transmit

pub type State {
  // By reference, which is also what the bank knows a batch by.
  pub batches: Batches = store.Table(),
  // By member's id. Everyone but an admin has a row.
  pub duties: store.Table<Text, List<Duty>> = store.Table(),
  // By reference, each operator's retry that no try has begun for yet, and when to see to it again.
  pub retries: store.Table<Text, Moment, store.InMemory, RetryIndexes> = store.Table(),
}

pub State is store.Tables

pub type Batches = store.Table<Text, Batch, store.InMemory, BatchIndexes>

// `invoice` has each invoice that a batch counts toward.
pub data BatchIndexes { status: store.Index<Text>, invoice: store.Index<Invoice> }

pub BatchIndexes is store.Indexes<Text, Batch> {
  fn add_keys(edit self, _reference: Text, batch: Batch) {
    claim every key: Invoice {
      @invoice.has(key)
        == ((old @invoice).has(key) or invoices.has_payment(invoices.counted(batch), key))
    }

    @status.add(batch.status.name)
    if batch.status is :canceled { return }
    for at, payment in batch.contents.payments {
      invariant every key: Invoice {
        @invoice.has(key)
          == ((old @invoice).has(key) or invoices.has_payment(batch.contents.payments[..at], key))
      }

      if invoice_of(payment) is some(invoice) { @invoice.add(invoice) }
    }
  }
}

pub data RetryIndexes { due: store.Due }

pub RetryIndexes is store.Indexes<Text, Moment> {
  fn add_keys(edit self, _reference: Text, time: Moment) { @due.add(time) }
}

// The lowest role that an admin has.
pub const admin_role = 1

pub fn State.has_duty(self, member_id: Str, duty: Duty) -> Bool {
  @duties.get(member_id) is some(duties) and duties.has(duty)
}

pub fn State.has_any_duty(self, member_id: Str) -> Bool {
  @duties.get(member_id) is some(duties) and not duties.is_empty()
}

pub fn State.batch(self, reference: Str) -> Batch {
  @batches.get(reference)
    else fail error.new(404, "No batch has that reference.", code: "unknown_reference")
}

// Takes one step in a batch's life, and returns the batch as it then is.
pub fn State.step(edit self, reference: Str, step: fn(edit Batch) fails Refusal) -> Batch {
  earlier = @batch(reference)
  var batch = copy earlier
  step(edit batch) catch refusal { fail replies.refused(refusal) }
  if batch != earlier { @batches.put(reference, batch) }  // A row can be megabytes long.
  batch
}

pub const database = saved_state.Database<State>.new()

pub State is saved_state.Stored {
  keeps_members = true
  keeps_jobs = true

  fn rules(before: State, after: State, edit tx: Tx) {
    // A new table won't compile until it's listed here. A retry only brings a try forward.
    State { batches: _, duties: _, retries: _ } = after

    guard_duties(before, after, edit tx)

    all_kept = guard_batches(before, after, edit tx)
    kept_batch_rules = tx.keeps_rule("a batch changes only as its rules allow", all_kept)
    proved require kept_batch_rules

    // The invoice rule is also both proved and guarded, but in two parts. What's proved is about
    // every saved batch, which is too much to test at each change. The guard tests just the drafts
    // that changed. The proof doesn't need it, but it protects a build that hasn't been proved.
    if not tx.skips_proof {
      spec (rows_before, rows) = (before.batches.contents(), after.batches.contents())
      proof invoices.stays_sound(rows_before, rows)
      proved require invoices.is_checked(rows_before, rows)
      proved require if invoices.is_sound(rows_before) { invoices.is_sound(rows) }
    }

    guard_invoices(before, after, edit tx)
    guard_jobs(before, after, edit tx)
  }
}

fn guard_duties(before: State, after: State, edit tx: Tx) {
  by_admin = after.duties.all_changes(before.duties, (_, _, _) => tx.role >= admin_role)
  tx.guard_rule("only an admin gives or takes a duty", by_admin)
}

// Returns whether every batch that changed kept all of its rules.
fn guard_batches(before: State, after: State, edit tx: Tx) -> Bool {
  // Each `all_changes` copies the rows that changed, which can be megabytes long, so the rules
  // share one. They're only tried one at a time to name a broken one in the log.
  all_kept = after.batches.all_changes(before.batches, (reference, was, now) => {
    change = Change { before, tx, reference, was, now }
    Rule.all.all(rule => change.keeps(rule))
  })

  if not all_kept {
    for rule in Rule.all {
      is_kept = after.batches.all_changes(before.batches, (reference, was, now) => {
        Change { before, tx, reference, was, now }.keeps(rule)
      })

      tx.guard_rule(rule.title, is_kept)
    }
  }

  all_kept
}

fn guard_invoices(before: State, after: State, edit tx: Tx) {
  // A batch's rules let nothing but a new draft or a new revision add to an invoice.
  no_clash = after.batches.all_changes(before.batches, (reference, was, now) => {
    batch = now else return true
    if batch.status is not :draft or was?.revision == batch.revision { return true }
    invoices.clashes(after.batches, reference, batch).is_empty()
  })

  tx.guard_rule("an invoice has one total, and isn't paid beyond it", no_clash)
}

// These two rules share one `all_changes`, as a batch's do.
fn guard_jobs(before: State, after: State, edit tx: Tx) {
  var has_second_job = false, has_stray_job = false
  _ = after.batches.all_changes(before.batches, (reference, _, now) => {
    batch = now else return true
    job_count = transmit.job_count(tx, reference)
    if job_count > 1 { has_second_job = true }
    if job_count > 0 and not may_have_job(batch) { has_stray_job = true }
    true
  })

  // `schedule` claims that it adds no second job. If there were one, this would stop its send.
  tx.guard_rule("a batch never has two jobs", not has_second_job)

  // This would stop a cancel while a send could be under way.
  tx.guard_rule(
    "a canceled batch has a job only if it was sealed and never sent",
    not has_stray_job,
  )
}

// A batch that's canceled before its first send keeps its job until the next try.
fn may_have_job(batch: Batch) -> Bool {
  batch.status is not :canceled or (batch.sealed is not none and batch.sends() == 0)
}
