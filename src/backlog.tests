// Many batches that are waiting out BANK_SETTLE_TIME at once.
import server/scenarios { Peers, becomes_true, wait }
import ./office { Team, hire_team, send_retry, send_seal }
import ./test_bank { TestBank }

with scenarios, Peers = TestBank {}

// Seals this many batches, and returns their references once the bank has refused them all.
fn refused_batches(team: Team, count: Int) -> List<Text> {
  Peers.set_habit(:refuses)
  references = List.filled_by(count, _ => team.sealed())
  expect becomes_true(10s, () => Peers.received == count)
  wait(1s)
  Peers.set_habit(:prompt)
  references
}

// Returns the time just before each retry.
fn retry_all(team: Team, references: [Text]) -> List<MonotonicTime> {
  references.map(reference => {
    time = Clock.monotonic()
    expect send_retry(team.cy, reference).status() == 202
    time
  })
}

fn accepted_at(reference: Str) -> MonotonicTime {
  Peers.accepted_at.get(reference) else panic("the bank hasn't accepted {reference}")
}

test "a hundred resends wait together, and don't hold up a new batch" {
  set_time_limit(5m)
  office.with_settings(["BANK_SETTLE_TIME=3s"], () => {
    team = hire_team()
    references = refused_batches(team, 100)
    fresh = team.approved()
    Peers.set_lag(each(0s, 20ms))  // Calls that take no time can't be seen to overlap.
    retried_at = retry_all(team, references)
    expect send_seal(team.ann, fresh).status() == 200
    wait(9s)
    expect Peers.accepted.size == 101 and Peers.received == 201
    for i, reference in references {
      expect retried_at[i] + 3s <= accepted_at(reference) <= retried_at[99] + 9s
    }

    expect references.any(reference => accepted_at(fresh) < accepted_at(reference))
    expect Peers.most_calls_at_once <= 8
  })
}
