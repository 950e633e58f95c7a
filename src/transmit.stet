// Takes each sealed batch to the bank, and never so that the bank could accept it twice.
//
// A sealed batch has one job in the queue, which outlasts any stop and is tried until it's done.
// Every try starts from the top, and relies only on what is on disk, what the bank says, and when
// the service started.
import error
import semaphore
import tasks
import server/jobs
import server/rules
import server/saved_state { Tx }
import ./bank { Acceptance, Bank, Problem }
import ./batch { Batch, Status }
import ./contents { Contents, Money }
import ./hold { Hold, HoldPolicy }
import ./state { database, State }

// Each job's value, and its owner, is a batch's reference.
type Queue {}
Queue is jobs.Queue { name = "transmissions" }

pub fn job_count(tx: Tx, reference: Str) -> Int { Queue {}.count_for(tx, reference) }

// Has a sealed batch tried as soon as this change is saved. It never gets a second job, so a try
// starts only after the one before has ended, which the wait in `deliver` relies on.
pub inline fn schedule(edit tx: Tx, reference: Str) {
  claim job_count(tx, reference) != 0
  claim before jobs.Queue.add(_, pending, owner, _) {
    owner == reference and job_count(pending, reference) == 0
  }

  Queue {}.retry_now_for(edit tx, reference)
  if job_count(tx, reference) == 0 { Queue {}.add(edit tx, reference, reference) }

  // A proof can't see that `add` raises the count, so this is checked.
  if job_count(tx, reference) == 0 { panic("a job that was added is in the queue") }
}

// Has a try begin at once, or as soon as the one that's under way has failed. The queue can't be
// asked for that, so the retry is saved, and put to the queue every second until a try begins.
pub inline fn hasten(edit state: State, edit tx: Tx, reference: Str) {
  schedule(edit tx, reference)
  state.retries.put(reference, tx.now + 1s)
}

// Sees to the saved retries until the server stops.
pub fn follow_up_retries() {
  jobs.when_due(database, state => state.retries.times(it => it.due), follow_up)
}

fn follow_up(edit state: State, edit tx: Tx, reference: Str) {
  if state.batch(reference).needs_a_job() {
    hasten(edit state, edit tx, reference)
  } else {
    state.retries.remove(reference)
  }
}

const max_calls_at_once = 8
const max_waiting = 200

// A try takes a turn to call the bank, or to handle its batch's payments, which can be megabytes
// long. While it waits out the settle time it has neither a turn nor the payments.
shared port Turns = semaphore.Semaphore

// What every try needs, which is fixed when the service starts.
pub data Sender { bank: Bank, policy: HoldPolicy }

// Transmits batches until the server stops.
pub fn run(sender: Sender) {
  claim before jobs.Queue.run(options: options) { options.give_up is :not_ever }
  claim before deliver(given, _) { given.policy == sender.policy }

  // Each call to the bank has a time limit. One on the try would count its time in line too, and
  // behind a long line, no resend would ever finish.
  options = jobs.Options {
    give_up: :not_ever,
    max_concurrent: max_waiting + max_calls_at_once,
    try_timeout: forever,
  }

  // The pace isn't :one_peer, which may run fewer tries while some fail, and would count those that
  // are only waiting.
  with Turns = semaphore.Semaphore.new(max_calls_at_once) {
    Queue {}.run(database, :exact, job => try_once(sender, job.value), finish, options)
  }
}

// How a batch's job ends. It's `overtaken` if an acknowledgment or a cancel came before the try.
type Outcome = accepted(Acceptance) | overtaken | stuck(LastingProblem)
type LastingProblem = Problem where it.needs_a_person

// This fails, and so is tried again, at any problem that doesn't need a person.
fn try_once(sender: Sender, reference: Str) -> Outcome {
  claim deliver.calls.size <= 1
  claim if succeeds {
    (result is :stuck(problem) and problem.needs_a_person)
      or any deliver(_, tried) returned outcome { tried == reference and outcome == result }
  }

  claim if succeeds and result is :stuck(:refused) { deliver failed Problem.refused }

  deliver(sender, reference) catch Problem(problem) {
    if problem.needs_a_person { return :stuck(problem) }
    note_problem(reference, problem)
    fail error.other("batch {reference} wasn't transmitted: {problem}")
  }
}

// Sends the batch, but only once the bank has denied having it at a time when no earlier send could
// still arrive. This is what stops a second payment.
fn deliver(sender: Sender, reference: Str) -> Outcome {
  // It's done only if it was canceled, or the bank has said that it has it, in this try or before.
  claim if succeeds {
    match result {
      :accepted(word) => word.reference == reference
        and (last Bank.look_up(_, reference, _) returned some(_)
          or Bank.submit(_, reference, _) returned _)
      :overtaken => any begin(_) returned saved {
        saved.status is :transmitted | :acknowledged | :canceled
      }
      :stuck(_) => false
    }
  }

  // It's refused only if its send was, which is what makes a refused batch safe to cancel.
  claim if fails Problem.refused { Bank.submit failed Problem.refused }

  // The bank hears nothing until the start has been saved, and no batch until that send has.
  claim before Bank.look_up(_, asked, _) {
    any begin(begun) returned saved { begun == asked and saved.status is :sealed }
  }

  claim before Bank.submit(_, sent, _) { count_send(sent, _) returned _ }

  // It's sent the saved contents, once, and only if its latest word is that it doesn't have them.
  claim Bank.submit.calls.size <= 1
  claim before Bank.submit(_, sent, contents) {
    sent == reference
      and last Bank.look_up(_, reference, _) returned none
      and any count_send(_, _) returned saved { contents == saved }
  }

  // The bank was asked after any hold had been waited out, and the hold went by the saved sends.
  claim before count_send(_, earlier_sends) {
    any begin(_) returned saved { earlier_sends == saved.sends }
  }

  claim before count_send(_, earlier_sends) {
    any HoldPolicy.hold_for(policy, held, sends) returned given {
      (policy == sender.policy and held == reference and sends == earlier_sends)
        and if given is some(needed) { Hold.wait_out(needed) returned _ }
    }
      and after HoldPolicy.hold_for returned _ { Bank.look_up(_, reference, _) returned none }
      and after Hold.wait_out returned _ { Bank.look_up(_, reference, _) returned none }
  }

  bank = sender.bank
  batch = in_turn(() => begin(reference))
  if batch.status is not :sealed { return :overtaken }

  if sender.policy.hold_for(reference, batch.sends) is some(hold) {
    // A denial means nothing yet, but there's no need to wait if the bank already has the batch.
    if in_turn(() => bank.look_up(reference, batch.total)) is some(word) { return :accepted(word) }
    hold.wait_out()
  }

  // Any earlier send has settled, so this answer is final. Even a batch with no sends is asked
  // about, since the data may be a backup from before it was sent.
  if in_turn(() => bank.look_up(reference, batch.total)) is some(word) { return :accepted(word) }

  in_turn(() => {
    contents = count_send(reference, batch.sends)
    Outcome.accepted(bank.submit(reference, contents))
  })
}

fn in_turn<R: Owned>(work: fn() -> R fails Problem | error.Error) -> R {
  semaphore.with_permit(Turns, () => work()) catch tasks.CancelReason(_) {
    fail error.other("the wait for a turn was cut short")
  }
}

// What a try knows of its batch until it sends it.
data Progress { status: Status, total: Money, sends: Int }

// Saves that the batch's transmission has begun.
fn begin(reference: Str) -> Progress {
  claim if succeeds {
    any saved_state.Database<State>.change<Progress>(_, _) returned saved { saved == result }
  }

  database.change(rules.no_caller(), (state, tx) => {
    claim if succeeds {
      state.batches.row(reference) is some(batch)
        and (batch.transmission is not none or batch.status is :canceled)
        and result.status == batch.status
        and result.total == batch.contents.total
        and result.sends == batch.sends()
    }

    state.retries.remove(reference)  // This try is the one that was asked for.
    begun = state.step(reference, batch => batch.begin_transmission(tx.now))
    Progress { status: begun.status, total: begun.contents.total, sends: begun.sends() }
  })
}

// Saves that the batch is about to be sent, and returns what to send.
fn count_send(reference: Str, earlier_sends: Int) -> Contents {
  claim if succeeds {
    any saved_state.Database<State>.change<Contents>(_, _) returned saved { saved == result }
  }

  database.change(rules.no_caller(), (state, _) => {
    // So two tries can't both send on the strength of the same count.
    claim if succeeds {
      (old state).batches.row(reference) is some(earlier)
        and earlier.status is :sealed
        and earlier.sends() == earlier_sends
        and state.batches.row(reference) is some(batch)
        and batch.sends() == earlier_sends + 1
        and result == batch.contents
    }

    state.step(reference, batch => batch.count_send(earlier_sends)).contents
  })
}

fn note_problem(reference: Str, problem: Problem) {
  database.change(rules.no_caller(), (state, _) => {
    _ = state.step(reference, batch => if batch.needs_a_job() { batch.set_problem(problem) })
  })
}

// This runs in the change that removes the job.
fn finish(edit state: State, edit tx: Tx, reference: Text, outcome: Outcome) {
  claim if succeeds {
    state.batches.row(reference) is some(batch) and not batch.needs_a_job()
  }

  match outcome {
    // After a restore, the bank can have a batch that was canceled as unsent.
    :accepted(_) if state.batch(reference).status is :canceled => {
      tx.log_after_commit("batch {reference} needs an operator: canceled, but the bank has it")
    }
    :accepted(word) => {
      _ = state.step(word.reference, batch => batch.mark_transmitted(word, tx.now))
    }
    :overtaken => {}
    :stuck(problem) => {
      _ = state.step(reference, batch => batch.set_problem(problem))
      tx.log_after_commit("batch {reference} needs an operator: {problem}")
    }
  }

  // Failing keeps the job, so no slip in a try can leave a batch unsent and unnoticed.
  if state.batch(reference).needs_a_job() {
    fail error.other("batch {reference} still needs its job")
  }
}
