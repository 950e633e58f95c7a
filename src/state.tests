// These break each rule in `State.rules` on purpose. The routes never do, so nothing else would
// notice if a rule were weakened or removed.
import ./batch { Signature }
import ./contents { Contents, Money, Payment }

// Every change here is made at the epoch, so this is the wrong time for it to save.
const another_time = Moment.epoch() + 1h

fn signed(by: Str) -> Signature { Signature { by, at: Moment.epoch() } }

fn paying(cents: Int) -> Contents {
  payment = Payment { payee: "Acme", account: "GB1", amount: Money.units(cents) }
  Contents.of("March", [payment]) else panic("one payment can't overflow")
}

fn draft(drafter: Str = "ann", cents: Int = 100) -> Batch {
  Batch.draft(paying(cents), signed(drafter))
}

fn approved(approver: Str = "bo", cents: Int = 100) -> Batch {
  var batch = draft(cents: cents)
  batch.approve(signed(approver), 1) catch _ { panic("a draft can be approved") }
  batch
}

fn sealed(signature: Signature = signed("ann"), cents: Int = 100) -> Batch {
  var batch = approved(cents: cents)
  batch.seal(signature) catch _ { panic("an approved batch can be sealed") }
  batch
}

// Ann is a clerk, Bo an approver, and Di both.
fn staffed() -> State {
  var state = State {}
  state.duties.put("ann", [:clerk])
  state.duties.put("bo", [:approver])
  state.duties.put("di", [:clerk, :approver])
  state
}

fn is_allowed(user_id: Str, before: State, after: State) -> Bool {
  var tx = saved_state.fake_tx(user_id, Moment.epoch())
  saved_state.run_rules(before, after, edit tx)
  tx.broken_rule is none
}

fn may_change(user_id: Str, was: Batch?, now: Batch?) -> Bool {
  var before = staffed()
  if was is some(batch) { before.batches.put("r", batch) }
  var after = copy before
  if now is some(batch) { after.batches.put("r", batch) } else { after.batches.remove("r") }
  is_allowed(user_id, before, after)
}

test "only an admin gives or takes a duty" {
  before = staffed()
  var after = copy before
  after.duties.put("ann", [:clerk, :approver])
  expect not is_allowed("ann", before, after)
}

test "a batch is never removed" { expect not may_change("ann", draft(), none) }

test "a batch starts as a draft and only moves forward" {
  expect may_change("ann", none, draft()) and not may_change("ann", none, approved())
  expect may_change("ann", approved(), sealed()) and not may_change("ann", sealed(), approved())
  expect not may_change("bo", draft(), sealed())
}

test "only a draft changes, and only by its drafter" {
  expect may_change("ann", draft(), draft(cents: 5))
  expect not may_change("di", draft(), draft(cents: 5))
  expect not may_change("ann", draft(), draft("di"))
  expect not may_change("bo", draft(), approved(cents: 5))
  expect not may_change("ann", approved(), approved(cents: 5))
  expect not may_change("ann", sealed(), sealed(cents: 5))
}

test "a clerk drafts and an approver approves, in person" {
  expect not may_change("di", none, draft("ann")) and not may_change("bo", none, draft("bo"))
  expect may_change("bo", draft(), approved("bo"))
  expect not may_change("di", draft(), approved("bo"))
  expect not may_change("cy", draft(), approved("cy"))
  expect not may_change("di", approved("bo"), approved("di"))
}

test "a clerk seals in person, and the seal never changes" {
  expect may_change("di", approved(), sealed(signed("di")))
  expect not may_change("di", approved(), sealed(signed("ann")))
  expect not may_change("bo", approved(), sealed(signed("bo")))
  expect not may_change("", approved(), sealed(signed("")))
  expect not may_change("di", sealed(), sealed(signed("di")))

  misdated = sealed(Signature { by: "ann", at: another_time })
  expect not may_change("ann", approved(), misdated) and not may_change("ann", misdated, sealed())
}

fn sent(times: Int) -> Batch {
  var batch = sealed()
  {
    batch.begin_transmission(Moment.epoch())
    for earlier_sends in 0..times { batch.count_send(earlier_sends) }
  } catch _ {
    panic("a sealed batch can be sent")
  }

  batch
}

test "a transmission is never forgotten" {
  expect may_change("", sealed(), sent(0)) and may_change("", sent(1), sent(2))
  expect not may_change("", sent(0), sealed()) and not may_change("", sent(1), sent(0))
}

test "only a batch that has been sent goes straight from sealed to acknowledged" {
  early = acknowledged(sent(1))
  expect may_change("", sent(1), early) and not may_change("", sent(0), early)
  expect not may_change("", early, sent(1))
}

fn transmitted(at: Moment = Moment.epoch()) -> Batch {
  var batch = sent(1)
  batch.mark_transmitted(at) catch _ { panic("a batch that was sent can be transmitted") }
  batch
}

fn acknowledged(take batch: Batch, at: Moment = Moment.epoch()) -> Batch {
  batch.acknowledge(1.00, at) catch _ { panic("a batch that was sent can be acknowledged") }
  batch
}

test "a step's time is saved with it, and never changes" {
  expect may_change("", sent(1), transmitted())
  expect not may_change("", sent(1), transmitted(another_time))
  expect not may_change("", transmitted(another_time), transmitted())

  late = transmitted(another_time)
  expect may_change("", late, acknowledged(late))
  expect not may_change("", late, acknowledged(transmitted()))
  expect not may_change("", late, acknowledged(late, another_time))
  expect not may_change("", acknowledged(late, another_time), acknowledged(late))
}
