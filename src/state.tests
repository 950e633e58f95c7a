// These break each rule in `State.rules` on purpose. The routes never do, so nothing else would
// notice if a rule were weakened or removed.
import server/jobs
import ./bank { Problem }
import ./batch { Cancellation, Signature }
import ./contents { Contents, Money, Payment }
import ./test_bank

// Every change here is made at the epoch, so this is the wrong time for it to save.
const another_time = Moment.epoch() + 1h

const bank_key = "key:1"

fn signed(by: Str) -> Signature { Signature { by, at: Moment.epoch() } }

fn paying(cents: Int) -> Contents {
  payment = Payment { payee: "Acme", account: "GB1", amount: Money.units(cents) }
  Contents.of("March", [payment]) else panic("one payment can't overflow")
}

fn draft(drafter: Str = "ann", cents: Int = 100) -> Batch {
  Batch.draft(paying(cents), signed(drafter))
}

fn revised(cents: Int) -> Batch {
  var batch = draft()
  batch.revise("ann", paying(cents)) catch _ { panic("a draft can be revised") }
  batch
}

fn approved(approver: Str = "bo", cents: Int = 100) -> Batch {
  var batch = draft(cents: cents)
  batch.approve(signed(approver), 1) catch _ { panic("a draft can be approved") }
  batch
}

fn sealed(signature: Signature = signed("ann"), cents: Int = 100) -> Batch {
  var batch = approved(cents: cents)
  batch.seal(signature) catch _ { panic("an approved batch can be sealed") }
  batch
}

// Ann is a clerk, Bo an approver, Di both, Cy an operator, and Ed has no duty.
fn staffed() -> State {
  var state = State {}
  state.duties.put("ann", [:clerk])
  state.duties.put("bo", [:approver])
  state.duties.put("cy", [:operator])
  state.duties.put("di", [:clerk, :approver])
  state.duties.put("ed", [])
  state
}

// Adds to the service's queue without going through `transmit.schedule`.
type SameQueue {}
SameQueue is jobs.Queue { name = "transmissions" }

// Returns the name of the first rule that a change breaks. Rules overlap, so a test that only saw a
// refusal wouldn't notice that its own rule had gone.
fn broken_rule(user_id: Str, before: State, after: State, job_count: Int = 0) -> Text? {
  var tx = saved_state.fake_tx(user_id, Moment.epoch())
  for _ in 0..job_count { SameQueue {}.add(edit tx, "r", "r") }
  saved_state.run_rules(before, after, edit tx)
  tx.broken_rule.map(broken => "{broken.text()}")
}

fn broken_by(user_id: Str, was: Batch?, now: Batch?, job_count: Int = 1) -> Text? {
  var before = staffed()
  if was is some(batch) { before.batches.put("r", batch) }
  var after = copy before
  if now is some(batch) { after.batches.put("r", batch) } else { after.batches.remove("r") }
  broken_rule(user_id, before, after, job_count)
}

fn may_change(user_id: Str, was: Batch?, now: Batch?) -> Bool {
  broken_by(user_id, was, now) is none
}

test "only an admin gives or takes a duty" {
  before = staffed()
  var after = copy before
  after.duties.put("ann", [:clerk, :approver])
  expect broken_rule("ann", before, after) == "only an admin gives or takes a duty"
}

test "a batch is never removed" {
  expect broken_by("ann", draft(), none) == "a batch is never removed"
}

test "a batch starts as a draft and only moves forward" {
  rule = "a batch starts as a draft and only moves forward"
  expect may_change("ann", none, draft())
  expect broken_by("ann", none, approved()) == rule
  expect may_change("ann", approved(), sealed())
  expect broken_by("ann", sealed(), approved()) == rule
  expect broken_by("bo", draft(), sealed()) == rule
}

test "only a draft changes, and only by its drafter" {
  rule = "only a draft changes, and only by its drafter"
  expect may_change("ann", draft(), revised(5))
  expect broken_by("di", draft(), revised(5)) == rule
  expect broken_by("ann", draft(), draft("di")) == rule
  expect broken_by("bo", draft(), approved(cents: 5)) == rule
  expect broken_by("ann", approved(), approved(cents: 5)) == rule
  expect broken_by("ann", sealed(), sealed(cents: 5)) == rule
}

test "each change to a draft raises its revision" {
  rule = "each change to a draft raises its revision"
  expect broken_by("ann", draft(), draft(cents: 5)) == rule
  expect broken_by("ann", revised(5), revised(6)) == rule
  expect broken_by("ann", revised(100), draft()) == rule
  expect broken_by("bo", revised(100), approved()) == rule
}

test "a clerk drafts and an approver approves, in person" {
  rule = "a clerk drafts and an approver approves, in person"
  expect broken_by("di", none, draft("ann")) == rule
  expect broken_by("bo", none, draft("bo")) == rule
  expect may_change("bo", draft(), approved("bo"))
  expect broken_by("di", draft(), approved("bo")) == rule
  expect broken_by("cy", draft(), approved("cy")) == rule
  expect broken_by("di", approved("bo"), approved("di")) == rule
}

fn taken_over(take batch: Batch, clerks: [Text]) -> Batch {
  for clerk in clerks {
    batch.take_over(clerk) catch _ { panic("a draft can be taken over") }
  }

  batch
}

test "a draft that was taken over changes only by its present drafter" {
  rule = "only a draft changes, and only by its drafter"
  was = taken_over(draft(), ["di"])
  for now in [taken_over(revised(5), ["di"]), taken_over(revised(100), ["di"])] {
    expect may_change("di", was, now)
    expect broken_by("ann", was, now) == rule
    expect broken_by("di", draft(), now) == rule
  }
}

test "a clerk takes over a draft in person, and changes nothing else" {
  rule = "a clerk takes over a draft in person, and changes nothing else"
  with_di = taken_over(draft(), ["di"])
  expect may_change("di", draft(), with_di)
  expect may_change("ann", with_di, taken_over(with_di, ["ann"]))
  expect broken_by("ann", draft(), with_di) == rule
  expect broken_by("bo", draft(), taken_over(draft(), ["bo"])) == rule
  expect broken_by("di", draft(), taken_over(draft(), ["bo", "di"])) == rule
  expect broken_by("ann", none, with_di) == rule
  for cents in [5, 100] {
    expect broken_by(
      "di",
      taken_over(draft(), ["flo", "ann", "di"]),
      taken_over(revised(cents), ["di", "ann", "flo", "di"]),
    ) == rule
  }

  var signed_off = copy with_di
  signed_off.approve(signed("bo"), 1)
  expect broken_by("di", approved(), signed_off) == rule
  expect broken_by("di", draft(), canceled(with_di, "di")) == rule
}

test "a batch remembers everyone who has had it or written in it" {
  rule = "a batch remembers everyone who has had it or written in it"
  with_di = taken_over(draft(), ["di"])
  expect broken_by("ann", with_di, draft()) == rule
  expect broken_by("di", taken_over(with_di, ["ann"]), with_di) == rule
}

test "passing a draft back and forth doesn't make it grow" {
  expect taken_over(draft(), ["di", "ann", "di", "ann", "di"]).taken_over_by == ["ann", "di"]
}

test "none of a batch's drafters approves it" {
  var batch = taken_over(draft(), ["di", "flo"])
  expect batch.approve(signed(each("ann", "di", "flo")), 1) fails :own_batch
}

test "a clerk seals in person, and the seal never changes" {
  rule = "a clerk seals in person, and the seal never changes"
  expect may_change("di", approved(), sealed(signed("di")))
  expect broken_by("di", approved(), sealed(signed("ann"))) == rule
  expect broken_by("bo", approved(), sealed(signed("bo"))) == rule
  expect broken_by("", approved(), sealed(signed(""))) == rule
  expect broken_by("di", sealed(), sealed(signed("di"))) == rule

  misdated = sealed(Signature { by: "ann", at: another_time })
  expect broken_by("ann", approved(), misdated) == rule
  expect broken_by("ann", misdated, sealed()) == rule
}

fn sent(times: Int) -> Batch {
  var batch = sealed()
  {
    batch.begin_transmission(Moment.epoch())
    for earlier_sends in 0..times { batch.count_send(earlier_sends) }
  } catch _ {
    panic("a sealed batch can be sent")
  }

  batch
}

test "a transmission is never forgotten" {
  rule = "a transmission is never forgotten"
  expect may_change("", sealed(), sent(0)) and may_change("", sent(1), sent(2))
  expect broken_by("", sent(0), sealed()) == rule
  expect broken_by("", sent(1), sent(0)) == rule
}

test "a sealed batch never forgets that it has had total_differs" {
  rule = "a sealed batch never forgets that it has had total_differs"
  stuck = failed_with(:total_differs, 0)
  expect may_change("cy", stuck, retried(stuck))
  for was in [stuck, retried(stuck)] { expect broken_by("cy", was, sent(0)) == rule }
}

test "only a batch that has been sent goes straight from sealed to acknowledged" {
  rule = "a batch starts as a draft and only moves forward"
  early = acknowledged(sent(1))
  expect may_change(bank_key, sent(1), early)
  expect broken_by(bank_key, sent(0), early) == rule
  expect broken_by(bank_key, early, sent(1)) == rule
}

fn transmitted(at: Moment = Moment.epoch(), reference: Str = "r") -> Batch {
  var batch = sent(1)
  batch.mark_transmitted(test_bank.acceptance(reference, 1.00), at) catch _ {
    panic("a batch that was sent can be transmitted")
  }

  batch
}

fn acknowledged(take batch: Batch, at: Moment = Moment.epoch()) -> Batch {
  batch.acknowledge(1.00, at) catch _ { panic("a batch that was sent can be acknowledged") }
  batch
}

test "a step's time is saved with it, and never changes" {
  rule = "a step's time is saved with it, and never changes"
  expect may_change("", sent(1), transmitted())
  expect broken_by("", sent(1), transmitted(another_time)) == rule
  expect broken_by("", transmitted(another_time), transmitted()) == rule

  late = transmitted(another_time)
  expect may_change(bank_key, late, acknowledged(late))
  expect broken_by(bank_key, late, acknowledged(transmitted())) == rule
  expect broken_by(bank_key, late, acknowledged(late, another_time)) == rule
  expect broken_by(bank_key, acknowledged(late, another_time), acknowledged(late)) == rule
}

test "a batch is transmitted only on the bank's word" {
  rule = "a batch is transmitted only on the bank's word"
  of_another = transmitted(reference: "another")
  expect may_change("", sent(1), transmitted())
  expect broken_by("", sent(1), of_another) == rule
  expect broken_by("", transmitted(), of_another) == rule
  expect broken_by(bank_key, transmitted(), acknowledged(sent(1))) == rule

  var batch = sent(1)
  for_more = test_bank.acceptance("r", 1.01)
  expect batch.mark_transmitted(for_more, Moment.epoch()) fails :wrong_total
}

test "only the bank acknowledges" {
  earlier = each(sent(1), transmitted())
  expect may_change(bank_key, earlier, acknowledged(earlier))
  for user_id in ["", "ann", "di"] {
    expect broken_by(user_id, earlier, acknowledged(earlier)) == "only the bank acknowledges"
  }
}

fn failed_with(problem: Problem, sends: Int = 1) -> Batch {
  var batch = sent(sends)
  batch.set_problem(problem)
  batch
}

fn retried(take batch: Batch) -> Batch {
  batch.retry() catch _ { panic("a sealed batch can be retried") }
  batch
}

test "a batch gets a job when it needs one" {
  rule = "a batch gets a job when it needs one"
  expect broken_by("ann", approved(), sealed(), job_count: 0) == rule
  for problem in [Problem.refused, :total_differs] {
    stuck = failed_with(problem)
    expect broken_by("", sent(1), stuck, job_count: 0) is none
    var resumed = retried(stuck)
    expect may_change("cy", stuck, resumed)
    expect broken_by("cy", stuck, resumed, job_count: 0) == rule
    for passing in [Problem.no_answer, :unclear_answer, :not_authorized] {
      resumed.set_problem(passing)
      expect broken_by("", stuck, resumed, job_count: 0) == rule
    }
  }
}

test "only an operator resumes a stuck batch" {
  rule = "only an operator resumes a stuck batch"
  stuck = failed_with(each(Problem.refused, Problem.total_differs))
  for user_id in ["", "di", bank_key] { expect broken_by(user_id, stuck, retried(stuck)) == rule }
  expect may_change("cy", stuck, retried(stuck))
  expect may_change(bank_key, stuck, acknowledged(stuck))
}

fn canceled(take batch: Batch, by: Str = "cy", at: Moment = Moment.epoch()) -> Batch {
  batch.cancel(Cancellation { by, at, reason: "Wrong month" }, is_operator: true) catch _ {
    panic("a batch that is unsent or refused can be canceled")
  }

  batch
}

test "a canceled batch never changes" {
  for now in [draft(), approved(), sealed(), sent(1), transmitted()] {
    expect broken_by("cy", canceled(draft()), now)
      == "a batch starts as a draft and only moves forward"
  }

  for now in [canceled(draft(), "ann"), canceled(revised(5)), canceled(approved())] {
    expect broken_by("ann", canceled(draft()), now) == "a canceled batch never changes"
  }
}

test "a batch is canceled only unsent or refused, and keeps its record" {
  rule = "a batch is canceled only unsent or refused, and keeps its record"
  refused = failed_with(:refused)
  for was in [draft(), approved(), sealed(), sent(0), failed_with(:no_answer, 0), refused] {
    expect broken_by("cy", was, canceled(was), job_count: 0) is none
  }

  for was in [sealed(), sent(0), sent(1), failed_with(:no_answer), failed_with(:total_differs)] {
    expect broken_by("cy", was, canceled(refused)) == rule
  }

  expect broken_by("cy", retried(failed_with(:total_differs, 0)), canceled(sent(0))) == rule
  expect broken_by("cy", sealed(), canceled(approved()))
    == "a clerk seals in person, and the seal never changes"
  expect broken_by("cy", refused, canceled(approved())) == rule
  expect broken_by("bo", draft(), canceled(approved(), "bo")) == rule
  expect broken_by("cy", transmitted(), canceled(refused))
    == "a batch starts as a draft and only moves forward"
}

test "a batch is canceled in person, by someone who may" {
  rule = "a batch is canceled in person, by someone who may"
  for user_id in ["ann", "bo", "cy"] {
    expect broken_by(user_id, approved(), canceled(approved(), user_id), job_count: 0) is none
  }

  for user_id in ["", "ed", bank_key] {
    expect broken_by(user_id, draft(), canceled(draft(), user_id)) == rule
  }

  expect broken_by("ann", draft(), canceled(draft(), "bo")) == rule
  expect broken_by("cy", draft(), canceled(draft(), at: another_time)) == rule
  for was in [sealed(), sent(0), failed_with(:refused)] {
    expect broken_by("di", was, canceled(was, "di")) == rule
  }
}

test "a batch never has two jobs" {
  rule = "a batch never has two jobs"
  expect may_change("", sent(0), sent(1))
  expect broken_by("", sent(0), sent(1), job_count: 2) == rule
  expect broken_by("cy", sent(0), canceled(sent(0)), job_count: 2) == rule
}

test "a canceled batch has a job only if it was sealed and never sent" {
  rule = "a canceled batch has a job only if it was sealed and never sent"
  expect may_change("cy", sent(0), canceled(sent(0)))
  for was in [approved(), failed_with(:refused)] {
    expect broken_by("cy", was, canceled(was), job_count: 1) == rule
  }
}

// A draft's contents that pay this much of an invoice.
fn paying_part(cents: Int, total: Int) -> Contents {
  (amount, invoice_total) = (Money.units(cents), Money.units(total))
  payment = Payment { payee: "Acme", account: "GB1", amount, invoice: "K1", invoice_total }
  Contents.of("March", [payment]) else panic("one payment can't overflow")
}

test "an invoice has one total, and isn't paid beyond it" {
  rule = "an invoice has one total, and isn't paid beyond it"
  (cents, total, is_kept) = each((400, 1000, true), (401, 1000, false), (100, 900, false))
  var before = staffed()
  before.batches.put("q", Batch.draft(paying_part(600, 1000), signed("ann")))
  var batch = Batch.draft(paying_part(cents, total), signed("ann"))
  if each("a draft", "a revision") == "a revision" {
    before.batches.put("r", draft())
    batch.revise("ann", paying_part(cents, total))
  }

  var after = copy before
  after.batches.put("r", batch)
  expect broken_rule("ann", before, after) == if is_kept { none } else { some(rule) }
}
