// These break each rule in `State.rules` on purpose. The routes never do, so nothing else would
// notice if a rule were weakened or removed.
import ./batch { Signature }
import ./contents { Contents, Money, Payment }

fn signed(by: Str) -> Signature { Signature { by, at: Moment.epoch() } }

fn paying(cents: Int) -> Contents {
  payment = Payment { payee: "Acme", account: "GB1", amount: Money.units(cents) }
  Contents.of("March", [payment]) else panic("one payment can't overflow")
}

fn draft(drafter: Str = "ann", cents: Int = 100) -> Batch {
  Batch.draft(paying(cents), signed(drafter))
}

fn approved(approver: Str = "bo", cents: Int = 100) -> Batch {
  var batch = draft(cents: cents)
  batch.approve(signed(approver), 1) catch _ { panic("a draft can be approved") }
  batch
}

fn sealed(cents: Int = 100) -> Batch {
  var batch = approved(cents: cents)
  batch.seal(signed("ann")) catch _ { panic("an approved batch can be sealed") }
  batch
}

// Ann is a clerk, Bo an approver, and Di both.
fn staffed() -> State {
  var state = State {}
  state.duties.put("ann", [:clerk])
  state.duties.put("bo", [:approver])
  state.duties.put("di", [:clerk, :approver])
  state
}

fn is_allowed(user_id: Str, before: State, after: State) -> Bool {
  var tx = saved_state.fake_tx(user_id, Moment.epoch())
  saved_state.run_rules(before, after, edit tx)
  tx.broken_rule is none
}

fn may_change(user_id: Str, was: Batch?, now: Batch?) -> Bool {
  var before = staffed()
  if was is some(batch) { before.batches.put("r", batch) }
  var after = copy before
  if now is some(batch) { after.batches.put("r", batch) } else { after.batches.remove("r") }
  is_allowed(user_id, before, after)
}

test "only an admin gives or takes a duty" {
  before = staffed()
  var after = copy before
  after.duties.put("ann", [:clerk, :approver])
  expect not is_allowed("ann", before, after)
}

test "a batch is never removed" { expect not may_change("ann", draft(), none) }

test "a batch starts as a draft and only moves forward" {
  expect may_change("ann", none, draft()) and not may_change("ann", none, approved())
  expect may_change("ann", approved(), sealed()) and not may_change("ann", sealed(), approved())
  expect not may_change("bo", draft(), sealed())
}

test "only a draft changes, and only by its drafter" {
  expect may_change("ann", draft(), draft(cents: 5))
  expect not may_change("di", draft(), draft(cents: 5))
  expect not may_change("ann", draft(), draft("di"))
  expect not may_change("bo", draft(), approved(cents: 5))
  expect not may_change("ann", approved(), approved(cents: 5))
  expect not may_change("ann", sealed(), sealed(cents: 5))
}

test "a clerk drafts and an approver approves, in person" {
  expect not may_change("di", none, draft("ann")) and not may_change("bo", none, draft("bo"))
  expect may_change("bo", draft(), approved("bo"))
  expect not may_change("di", draft(), approved("bo"))
  expect not may_change("cy", draft(), approved("cy"))
  expect not may_change("di", approved("bo"), approved("di"))
}

fn sent(times: Int) -> Batch {
  var batch = sealed()
  {
    batch.begin_transmission(Moment.epoch())
    for earlier_sends in 0..times { batch.count_send(earlier_sends) }
  } catch _ {
    panic("a sealed batch can be sent")
  }

  batch
}

test "a transmission is never forgotten" {
  expect may_change("", sealed(), sent(0)) and may_change("", sent(1), sent(2))
  expect not may_change("", sent(0), sealed()) and not may_change("", sent(1), sent(0))
}

test "only a batch that has been sent goes straight from sealed to acknowledged" {
  var acknowledged = sent(1)
  acknowledged.acknowledge(1.00, Moment.epoch())
  expect may_change("", sent(1), acknowledged) and not may_change("", sent(0), acknowledged)
  expect not may_change("", acknowledged, sent(1))
}
