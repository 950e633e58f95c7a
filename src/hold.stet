// The service can't tell a restart from a restore. So any batch that it finds saved, in any status,
// may have been sent a moment ago, and is held until the bank has had time to act on that send.
import ./state { State }

// Later references sort after earlier ones, even if the date jumps. So the last one that was saved
// tells those batches from the ones that are drafted since.
pub type Hold { last_reference: Text?, ends_at: MonotonicTime }

// Call this once the store is open, which shows that its last user has stopped, and before serving.
pub fn Hold.begin(state: State, settle_time: Duration) -> Hold {
  Hold {
    last_reference: state.batches.all().reversed().limit(1).keys().first(),
    ends_at: Clock.monotonic() + settle_time,
  }
}

pub fn Hold.time_left(self, reference: Str) -> Duration {
  was_saved = @last_reference is some(last) and reference <= last
  if was_saved { max(@ends_at - Clock.monotonic(), 0s) } else { 0s }
}
