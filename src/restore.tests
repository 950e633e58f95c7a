// Starting on a backup, which knows nothing of the sends that came after it.
import io
import server/scenarios {
  Peers, TestClient, becomes_true, checkpoint, kill, move_clock, send_sigterm, set_peer, start,
  wait,
}
import /test/drafts { paying }
import ./office {
  Stop, Team, admin, bank_caller, hire_team, restart_after, send_approval, send_cancel, send_login,
  send_receipt, send_retry, send_seal, with_server, with_settle_time,
}
import ./test_bank { TestBank }

with scenarios, Peers = TestBank {}

type Backup = List<(Text, List<u8>)>

fn data_files() -> List<Text> {
  names = io.list_names("data") catch e { panic("{e}") }
  names.map(name => "data/{name}")
}

// Stops the service, and copies its data.
fn back_up() -> Backup {
  send_sigterm()
  data_files().filter_map(path => (copy path, try scenarios.read_file_bytes(path)))
}

fn start_on(backup: Backup) {
  for path in data_files() { scenarios.remove_file(path) }
  for (path, bytes) in backup { scenarios.write_file(path, bytes) }
  start([])
}

test "a batch that the bank is still accepting isn't sent again after a restore" {
  with_server(() => {
    team = hire_team()
    is_sealed = each(true, false)
    set_peer("bank", :status(503), optional: true)
    reference = if is_sealed { team.sealed() } else { team.approved() }
    wait(1s)
    backup = back_up()

    set_peer("bank", :ok)
    Peers.set_time_to_accept(15s)
    start([])
    if not is_sealed { expect send_seal(team.ann, reference).status() == 200 }
    expect becomes_true(70s, () => Peers.received == 1)
    wait(1s)
    kill()
    wait(2s)

    start_on(backup)
    if not is_sealed { expect send_seal(team.ann, reference).status() == 200 }
    expect becomes_true(70s, () => team.status_of(reference) == "transmitted")
    expect Peers.received == 1 and team.look_at(reference).int_at("transmission.sends") == 0
  })
}

type Stage = draft | approved | sealed | refused

fn batch_at(stage: Stage, team: Team) -> Text {
  set_peer("bank", if stage is :sealed { :down } else { :ok }, optional: true)
  Peers.set_habit(:refuses)
  reference = match stage {
    :draft => team.drafted()
    :approved => team.approved()
    :sealed | :refused => team.sealed()
  }

  wait(1s)
  Peers.set_habit(:prompt)
  reference
}

// Takes whichever of these steps the batch still needs.
fn push_to_bank(team: Team, reference: Str) {
  _ = send_approval(team.bo, reference)
  _ = send_seal(team.ann, reference)
  _ = send_retry(team.cy, reference)
}

// Each is within the test's BANK_SETTLE_TIME.
type Seconds = Int where 0 <= it <= 19
type Hours = Int where -2 <= it <= 2

// What happens between a restore and the team's next look at the batch.
type Event = pause(Seconds) | stop(Stop) | date_jumps(Hours) | another_draft
type Events = List<Event> where it.size <= 4

test "a batch is paid once, whatever its backup says and whatever follows the restore" (
  stage: Stage,
  time_to_accept: Seconds,
  lag: Seconds,
  events: Events,
) {
  set_time_limit(5m)
  with_settle_time(20s, () => {
    team = hire_team()
    reference = batch_at(stage, team)
    backup = back_up()

    set_peer("bank", :ok)
    Peers.set_time_to_accept(each(1s * time_to_accept, 20s))
    Peers.set_lag(1s * lag)  // So an answer can be out of date by the time that it arrives.
    start([])
    push_to_bank(team, reference)
    expect becomes_true(2m, () => Peers.accepted.has(reference))
    received = Peers.received
    kill()

    start_on(backup)
    for event in events {
      match event {
        :pause(seconds) => wait(1s * seconds)
        :stop(how) => restart_after(how)
        :date_jumps(hours) => move_clock(1h * hours)
        :another_draft => _ = team.drafted()
      }
    }

    push_to_bank(team, reference)
    expect becomes_true(2m, () => team.status_of(reference) == "transmitted")
    expect Peers.received == received
  })
}

test "a start holds the batches that it finds for BANK_SETTLE_TIME, and no others" {
  with_server(() => {
    team = hire_team()
    (a, b) = (team.approved(), team.approved())
    send_sigterm()
    move_clock(each(0s, -2h, 2h))
    started_at = Clock.monotonic()
    start([])

    expect send_seal(team.ann, a).status() == 200
    c = team.sealed()
    expect becomes_true(2s, () => Peers.accepted.has(c))
    expect send_retry(team.cy, a).status() == 202

    wait(70s)
    expect Peers.accepted_at.get(a) is some(time) and 60s <= time - started_at <= 62s
    expect send_seal(team.ann, b).status() == 200
    expect becomes_true(2s, () => Peers.accepted.has(b)) and Peers.received == 3
  })
}

test "a batch can be canceled while it's held" {
  with_server(() => {
    team = hire_team()
    reference = team.approved()
    restart_after(:kill)
    _ = send_seal(team.ann, reference)
    wait(59s)
    expect send_cancel(team.cy, reference).status() == 200
    wait(5m)
    expect Peers.received == 0
  })
}

test "an operator is told if the bank turns out to have a batch that was canceled as unsent" {
  with_server(() => {
    team = hire_team()
    reference = team.approved()
    Peers.has_from_before(reference, each(1250.75, 99.00))
    Peers.set_lag(10s)
    _ = send_seal(team.ann, reference)
    wait(1s)
    since = checkpoint()
    expect send_cancel(team.cy, reference).status() == 200
    wait(10s)
    expect since.was_logged("{reference} needs an operator")
    expect team.status_of(reference) == "canceled"
  })
}

fn shut_out_bo_and_the_bank() {
  boss = admin()
  expect boss.delete("/people/{send_login("bo").text_at("id")}").status() == 204
  expect boss.delete("/bank-keys/{boss.get("/bank-keys").text_at("keys.0.id")}").status() == 204
}

// Returns the statuses of Bo's login and the bank's acknowledgment.
fn try_bo_and_the_bank(bank: TestClient, reference: Str) -> (Int, Int) {
  (send_login("bo").status(), send_receipt(bank, reference, "100.00").status())
}

test "a restore brings back a dismissed person and a revoked key, until the admin redoes both" {
  with_settle_time(1s, () => {
    (team, bank) = (hire_team(), bank_caller())
    reference = team.sealed(paying("100.00"))
    expect becomes_true(1s, () => team.status_of(reference) == "transmitted")
    backup = back_up()
    start([])
    shut_out_bo_and_the_bank()
    expect try_bo_and_the_bank(bank, reference) == (403, 401)

    send_sigterm()
    start_on(backup)
    expect try_bo_and_the_bank(bank, reference) == (200, 200)
    shut_out_bo_and_the_bank()
    expect try_bo_and_the_bank(bank, reference) == (403, 401)
  })
}
