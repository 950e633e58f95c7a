// When a batch has to wait before it's sent.
//
// The bank may take the settle time to act on a send, and can deny having the batch until then. So
// a batch that may have been sent is held until that send has settled.
import error
import tasks
import ./state { State }

pub type Hold = lasting(Duration) | until(MonotonicTime)

pub type HoldPolicy {
  // The longest that the bank may take to act on a request, once the request has left.
  pub readonly settle_time: Duration,
  started_at: MonotonicTime,
  // Later references sort after earlier ones, even if the date jumps. So the last one that was
  // saved before the start tells those batches from the ones that are drafted since.
  last_reference: Text?,
}

// Call this once the store is open, which shows that its last user has stopped, and before serving.
pub fn HoldPolicy.new(state: State, settle_time: Duration) -> HoldPolicy {
  claim result.settle_time == settle_time

  HoldPolicy {
    settle_time,
    started_at: Clock.monotonic(),
    last_reference: state.batches.all().reversed().limit(1).keys().first(),
  }
}

// Returns none if no send of this batch can still be on its way, or in a queue at the bank.
pub fn HoldPolicy.hold_for(self, reference: Str, earlier_sends: Int) -> Hold? {
  claim if earlier_sends > 0 { result == Hold.lasting(@settle_time) }

  // This starts afresh at each try. A saved time won't do, since the date can jump.
  if earlier_sends > 0 { return :lasting(@settle_time) }

  // The service can't tell a restart from a restore. So any batch that it found saved, in any
  // status, may have been sent just before the start.
  was_saved = @last_reference is some(last) and reference <= last
  settled_at = @started_at + @settle_time
  if was_saved and Clock.monotonic() < settled_at { :until(settled_at) } else { none }
}

pub fn Hold.wait_out(self) {
  claim if succeeds and self is :lasting(time) { wait_for(time) returned _ }
  claim if succeeds and self is :until(end) {
    any Clock.monotonic returned now { wait_for(max(end - now, 0s)) returned _ }
  }

  match self {
    :lasting(time) => wait_for(time)
    :until(end) => wait_for(max(end - Clock.monotonic(), 0s))
  }
}

fn wait_for(time: Duration) {
  if tasks.sleep(time) is not :woke { fail error.other("the wait for the bank was cut short") }
}
