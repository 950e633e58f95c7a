import net
import server/saved_state
import server/scenarios {
  Peers, TestClient, becomes_true, checkpoint, consistently, day, kill, move_clock, power_loss,
  send_sigterm, set_disk_fault, set_peer, start, stored_rows, wait,
}
import ./office {
  Stop, Team, hire_team, restart_after, send_retry, send_seal, with_server, with_settle_time,
}
import ./test_bank { Habit, TestBank }

with scenarios, Peers = TestBank {}

fn is_transmitted_within(time: Duration, team: Team, reference: Str) -> Bool {
  becomes_true(time, () => team.status_of(reference) == "transmitted")
}

test "a batch goes to the bank when it's sealed, and not before" {
  with_server(() => {
    team = hire_team()
    since = checkpoint()
    _ = (team.drafted(), team.approved())
    expect consistently(5s, () => since.outgoing_calls("").is_empty())

    reference = team.sealed()
    expect is_transmitted_within(1s, team, reference)
    expect Peers.accepted.keys() == [reference]
    expect Peers.accepted.values()[0].payments.map(payment => payment.amount.units)
      == [120_050, 5025]
    expect team.look_at(reference).int_at("transmission.sends") == 1
  })
}

test "a batch stays sealed while the bank is down, and goes when it's back" {
  with_server(() => {
    team = hire_team()
    set_peer("bank", :down)
    reference = team.sealed()
    expect consistently(20s, () => team.status_of(reference) == "sealed")
    expect team.look_at(reference).text_at("transmission.problem") == "no_answer"

    set_peer("bank", :ok)
    expect is_transmitted_within(1m, team, reference)
    expect not team.look_at(reference).contains("problem")
  })
}

// Seals a batch, and returns its reference once the bank has been sent it.
fn send_to_bank_that(habit: Habit, team: Team) -> Text {
  Peers.set_habit(habit)
  reference = team.sealed()
  expect becomes_true(1s, () => Peers.received == 1)
  Peers.set_habit(:prompt)
  reference
}

test "a batch that the bank took as the service stopped isn't sent again" {
  with_server(() => {
    team = hire_team()
    reference = send_to_bank_that(:slow_to_reply, team)
    since = checkpoint()
    restart_after(each(Stop.all))
    expect is_transmitted_within(10s, team, reference)
    expect since.outgoing_calls("GET /batches/{reference}").size == 1 and Peers.received == 1
  })
}

test "a batch that never arrived is sent again after a restart" {
  with_server(() => {
    team = hire_team()
    reference = send_to_bank_that(:loses, team)
    restart_after(each(Stop.all))
    expect is_transmitted_within(70s, team, reference)
    expect Peers.accepted.has(reference)
      and team.look_at(reference).int_at("transmission.sends") == 2
  })
}

test "a bank that is slow to file a batch isn't sent it again, even if the date jumps" {
  with_server(() => {
    team = hire_team()
    reference = send_to_bank_that(:slow_to_file, team)
    restart_after(each(Stop.all))
    wait(5s)
    move_clock(2h)
    expect is_transmitted_within(70s, team, reference) and Peers.received == 1
  })
}

test "a stop cuts short the wait for the bank, but doesn't skip it" {
  with_server(() => {
    team = hire_team()
    reference = send_to_bank_that(:slow_to_file, team)
    wait(5s)
    restart_after(:sigterm)
    expect is_transmitted_within(70s, team, reference) and Peers.received == 1
  })
}

test "a batch isn't sent again until all of BANK_SETTLE_TIME has passed" {
  with_settle_time(20m, () => {
    team = hire_team()
    reference = send_to_bank_that(:loses, team)
    wait(10m)
    expect retry(team.cy, reference) == 202
    wait(10m - 2s)
    expect Peers.received == 1
    expect is_transmitted_within(10s, team, reference) and Peers.received == 2
  })
}

// The bank is a scene's second peer, after the one that is always there.
fn bank_port() -> net.Port { scenarios.peer_port(1) }

// Counts the writes of the batch's row that a finished sync has put on the disk.
fn synced_saves() -> Int {
  Disk.write_at.calls.count(write => {
    write.args.data.contains("Acme Ltd") and Disk.sync_yielding.calls.any(sync => {
      sync.start_index > write.start_index and sync.result is some(:done)
    })
  })
}

test "the bank hears nothing until the transmission is on disk" {
  with_server(() => {
    team = hire_team()
    reference = team.approved()
    set_disk_fault(:slow(2s))
    expect send_seal(team.ann, reference).status() == 200
    expect becomes_true(10s, () => Peers.received == 1)

    // Drafting, approving and sealing are three saves. The fourth is the start of the transmission,
    // and the fifth counts the send.
    expect Net.connect(port: bank_port()) called
    expect before Net.connect(_, port) {
      if port == bank_port() { synced_saves() >= 4 }
    }

    expect before Peers.respond(request) {
      if request.route[0] == "POST" { synced_saves() >= 5 }
    }
  })
}

// A connection that isn't set to reset goes on delivering after the service has been killed.
test "no connection to the bank can outlive the service" {
  with_server(() => {
    team = hire_team()
    reference = send_to_bank_that(each(Habit.prompt, Habit.slow_to_reply, Habit.loses), team)
    if each(false, true) { restart_after(:kill) }
    expect is_transmitted_within(70s, team, reference)

    // Setting that is the very next thing that happens to each one.
    connects = Net.connect.calls.filter(call => call.args.port == bank_port())
    expect not connects.is_empty()
    for connect in connects {
      expect Net.reset_on_close.calls.any(reset => connect.end_index == reset.start_index - 1)
    }
  })
}

test "whatever fails, the bank accepts each sealed batch exactly once" {
  set_time_limit(5m)
  with_server(() => {
    team = hire_team()
    references = [team.approved(), team.approved()]
    simulate(() => {
      _ = tasks.map(references, reference => send_seal(team.ann, reference))
      wait(2s)
    })

    // A clerk who got no answer seals again.
    for reference in references { expect send_seal(team.ann, reference).status() is 200 | 409 }
    expect becomes_true(30m, () => Peers.accepted.size == 2)
    for reference in references { expect is_transmitted_within(15m, team, reference) }
  })
}

fn retry(operator: TestClient, reference: Str) -> Int { send_retry(operator, reference).status() }

test "only an operator retries, and only a batch that is waiting for the bank" {
  with_server(() => {
    team = hire_team()
    transmitted = team.sealed()
    expect is_transmitted_within(1s, team, transmitted)
    set_peer("bank", :down)
    sealed = team.sealed()
    expect [team.ann, team.bo, team.cy].map(client => retry(client, sealed)) == [403, 403, 202]
    for reference in [team.drafted(), team.approved(), transmitted] {
      expect retry(team.cy, reference) == 409
    }

    expect retry(team.cy, "nothing") == 404
  })
}

test "after a long outage, a retry sends the batch at once" {
  with_server(() => {
    team = hire_team()
    set_peer("bank", :down)
    reference = team.sealed()
    wait(day * 5)

    // By now, tries are minutes apart. Let one go by.
    since = checkpoint()
    expect becomes_true(20m, () => since.was_logged("connection refused"))
    wait(1s)
    set_peer("bank", :ok)
    expect consistently(10s, () => Peers.received == 0)
    expect retry(team.cy, reference) == 202
    expect is_transmitted_within(2s, team, reference)
  })
}

// Seals a batch while the bank doesn't answer, and returns its reference as a try begins, by when
// tries are ten minutes apart.
fn hang_in_late_try(team: Team) -> Text {
  set_peer("bank", :down)
  reference = team.sealed()
  wait(1h)
  set_peer("bank", :stall)
  since = checkpoint()
  expect becomes_true(20m, () => not since.outgoing_calls("GET").is_empty())
  reference
}

test "a retry isn't lost in a try that is about to time out" {
  with_settle_time(20s, () => {
    team = hire_team()
    reference = hang_in_late_try(team)
    set_peer("bank", :ok)
    expect retry(team.cy, reference) == 202
    expect is_transmitted_within(25s, team, reference)
  })
}

// This spans the try, the saving of its failure, and the wait after it.
type HalfSeconds = Int where 0 <= it <= 50

test "whenever an operator retries, a try follows" (after: HalfSeconds, is_disk_slow: Bool) {
  set_time_limit(5m)
  with_settle_time(20s, () => {
    team = hire_team()
    reference = hang_in_late_try(team)
    if is_disk_slow { set_disk_fault(:slow(500ms)) }
    wait(500ms * after)
    set_peer("bank", :ok)
    expect retry(team.cy, reference) == 202
    expect is_transmitted_within(40s, team, reference) and Peers.received == 1
  })
}

test "a retry is forgotten once a try has begun for it, or none is needed" {
  with_server(() => {
    team = hire_team()
    failing = hang_in_late_try(team)
    expect retry(team.cy, failing) == 202
    set_peer("bank", :status(503))
    wait(10m)

    // The waits have grown again.
    since = checkpoint()
    wait(1m)
    expect since.outgoing_calls("GET").size <= 1 and stored_rows("retries").is_empty()

    set_peer("bank", :slow(5s))
    Peers.set_habit(:refuses)
    refused = team.sealed()
    wait(1s)
    expect retry(team.cy, refused) == 202 and stored_rows("retries").size == 1
    wait(1m)
    expect team.look_at(refused).text_at("transmission.problem") == "refused"
    expect stored_rows("retries").is_empty()
  })
}

test "a batch that the bank refuses waits for an operator" {
  with_server(() => {
    team = hire_team()
    reference = send_to_bank_that(:refuses, team)
    wait(1h)
    expect team.look_at(reference).text_at("transmission.problem") == "refused"
    expect Peers.received == 1

    expect retry(team.cy, reference) == 202
    expect not team.look_at(reference).contains("problem")
    expect is_transmitted_within(70s, team, reference)
  })
}

test "a batch isn't sent if the bank already has its reference, as after a restore" {
  with_server(() => {
    team = hire_team()
    (same, different) = (team.approved(), team.approved())
    Peers.has_from_before(same, 1250.75)
    Peers.has_from_before(different, 99.00)
    for reference in [same, different] { expect send_seal(team.ann, reference).status() == 200 }
    wait(5s)
    expect retry(team.cy, different) == 202
    wait(5m)
    expect Peers.received == 0 and team.status_of(same) == "transmitted"
    expect team.look_at(different).text_at("transmission.problem") == "total_differs"
  })
}

test "operators who retry during a send, and all at once, don't cause a second" {
  set_time_limit(5m)
  with_server(() => {
    team = hire_team()
    reference = send_to_bank_that(each(Habit.slow_to_reply, Habit.slow_to_file), team)
    simulate(only: [], () => {
      for _ in 0..3 {
        expect tasks.map_index(3, _ => retry(team.cy, reference)) == [202, 202, 202]
        wait(2s)
      }
    })

    expect is_transmitted_within(70s, team, reference) and Peers.received == 1
  })
}

test "a bank that gets half of its calls wrong still accepts each batch exactly once" (seed: u8) {
  set_time_limit(5m)
  with_server(() => {
    team = hire_team()
    set_peer("bank", :flaky(50))
    references = List.filled_by(3, _ => team.sealed())
    wait(1s * (seed % 40))
    restart_after(:power_loss)
    wait(3m)
    set_peer("bank", :ok)
    for reference in references { expect is_transmitted_within(15m, team, reference) }
    expect Peers.accepted.size == 3
  })
}

test "a batch has one job, however often it's scheduled" {
  var tx = saved_state.fake_tx("", Moment.epoch())
  for reference in ["r", "r1", "r", "r"] { schedule(edit tx, reference) }
  expect ["r", "r1", "r2"].map(reference => job_count(tx, reference)) == [1, 1, 0]
  expect Queue {}.first_for(tx, "r")?.value == "r"
}
