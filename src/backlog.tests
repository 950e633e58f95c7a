// Many batches that are waiting out BANK_SETTLE_TIME at once.
import server/scenarios { Peers, becomes_true, kill, set_peer, start, wait }
import ./office { Team, hire_team, send_retry, send_seal, with_server, with_settle_time }
import ./test_bank { TestBank }

with scenarios, Peers = TestBank {}

// Seals this many batches, and returns their references once the bank has refused them all.
fn refused_batches(team: Team, count: Int) -> List<Text> {
  Peers.set_habit(:refuses)
  references = List.filled_by(count, _ => team.sealed())
  expect becomes_true(10s, () => Peers.received == count)
  wait(1s)
  Peers.set_habit(:prompt)
  references
}

// Returns the time just before each retry.
fn retry_all(team: Team, references: [Text]) -> List<MonotonicTime> {
  references.map(reference => {
    time = Clock.monotonic()
    expect send_retry(team.cy, reference).status() == 202
    time
  })
}

fn accepted_at(reference: Str) -> MonotonicTime {
  Peers.accepted_at.get(reference) else panic("the bank hasn't accepted {reference}")
}

test "a hundred resends wait together, and don't hold up a new batch" {
  set_time_limit(5m)
  with_settle_time(3s, () => {
    team = hire_team()
    references = refused_batches(team, 100)
    fresh = team.approved()
    Peers.set_lag(each(0s, 20ms))  // Calls that take no time can't be seen to overlap.
    retried_at = retry_all(team, references)
    expect send_seal(team.ann, fresh).status() == 200
    wait(9s)
    expect Peers.accepted.size == 101 and Peers.received == 201
    for i, reference in references {
      expect retried_at[i] + 3s <= accepted_at(reference) <= retried_at[99] + 9s
    }

    expect references.any(reference => accepted_at(fresh) < accepted_at(reference))
    expect Peers.most_calls_at_once <= 8
  })
}

// Why the batches are waiting. After an outage, the queue has also seen many tries fail.
type Cause = retry | restart | outage

// Each batch begins its wait at the time that's returned for it, or later.
fn start_waits(team: Team, references: [Text], cause: Cause) -> List<MonotonicTime> {
  match cause {
    :retry => retry_all(team, references)
    :restart => {
      set_peer("bank", :stall)
      _ = retry_all(team, references)
      kill()
      set_peer("bank", :ok)
      stopped_at = Clock.monotonic()
      start([])
      List.filled(references.size, stopped_at)
    }
    :outage => {
      set_peer("bank", :down)
      _ = retry_all(team, references)
      wait(20s)
      set_peer("bank", :ok)
      retry_all(team, references)
    }
  }
}

// The bank takes `lag` over each call, so it needs `round` to answer one about every batch.
fn check_backlog(count: Int, cause: Cause, lag: Duration) {
  with_settle_time(9m, () => {
    team = hire_team()
    references = refused_batches(team, count)
    Peers.set_lag(lag)
    round = lag * count.ceil_div(8) + 5s
    began_at = start_waits(team, references, cause)
    wait(round)

    // They're all waiting now, so a new batch takes only its own two calls.
    fresh = team.sealed()
    wait(lag * 2 + 1s)
    expect team.status_of(fresh) == "transmitted" and Peers.accepted.size == 1

    // Nor do they hold up each other. Each has two calls left.
    wait(9m)
    wait(round * 2)
    expect Peers.accepted.size == count + 1 and Peers.received == count * 2 + 1
    for i, reference in references { expect accepted_at(reference) >= began_at[i] + 9m }
    expect Peers.most_calls_at_once <= 8
  })
}

type Count = Int where 1 <= it <= 24
type LagMs = Int where 0 <= it <= 19_000

test "a batch that's waiting holds up no other, whatever it's waiting after" (
  count: Count,
  cause: Cause,
  lag_ms: LagMs,
) {
  set_time_limit(5m)
  check_backlog(count, cause, 1ms * lag_ms)
}

test "nor do 200 of them, even at a bank that's nearly too slow to answer" {
  set_time_limit(5m)
  (cause, lag) = each((Cause.outage, 10ms), (Cause.restart, 19s))
  check_backlog(200, cause, lag)
}

test "nor do 200 that have never been sent, and are held after a start" {
  set_time_limit(5m)
  with_server(() => {
    team = hire_team()
    set_peer("bank", :stall)
    references = List.filled_by(200, _ => team.sealed())
    kill()
    set_peer("bank", :ok)
    Peers.set_lag(10ms)
    started_at = Clock.monotonic()
    start([])

    fresh = team.sealed()
    wait(2s)
    expect Peers.accepted.keys() == [fresh]
    wait(1m)
    for reference in references { expect accepted_at(reference) >= started_at + 1m }
    expect Peers.received == 201 and Peers.most_calls_at_once <= 8
  })
}

test "batches that fail while 200 wait don't leave a new one without a place" {
  set_time_limit(5m)
  with_settle_time(2h, () => {
    team = hire_team()
    _ = retry_all(team, refused_batches(team, 200))
    wait(5s)
    scenarios.set_peer_behavior("bank", scenarios.Behavior { response: :drop, delay: 20s })
    failing = List.filled_by(30, _ => team.sealed())
    wait(9m)
    set_peer("bank", :ok)
    _ = retry_all(team, failing)
    wait(25s)  // for the calls that are still hanging

    _ = team.sealed()
    wait(1s)
    expect Peers.accepted.size == 31
  })
}
