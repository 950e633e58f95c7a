// Stopping a batch for good.
import tasks
import server/scenarios {
  PeerResponse, Peers, Reply, becomes_true, checkpoint, set_disk_fault, set_peer, wait,
}
import /test/drafts { paying }
import ./office {
  Stop, Team, bank_caller, for_invoice, hire, hire_team, march, refusal, restart_after,
  send_approval, send_cancel, send_receipt, send_retry, send_seal, with_settle_time,
}
import ./test_bank { Habit, TestBank }

with scenarios, Peers = TestBank {}

// Seals a batch for 100.00, and returns its reference once the bank has refused it. The bank would
// then accept it.
fn refused(team: Team) -> Text {
  reference = team.ann.post("/batches", march.replace("1200.50", "49.75")).text_at("reference")
  _ = send_approval(team.bo, reference)
  Peers.set_habit(:refuses)
  _ = send_seal(team.ann, reference)
  expect becomes_true(2s, () => team.look_at(reference).contains("refused"))
  Peers.set_habit(:prompt)
  reference
}

test "anyone with a duty cancels a draft, which can then only be read" {
  with_settle_time(3s, () => {
    team = hire_team()
    reference = team.drafted()
    expect refusal(send_cancel(hire("ed", []), reference)) == "403 not_your_duty"
    expect send_cancel(team.bo, reference, " ").status() == 400
    expect refusal(send_cancel(team.bo, "nothing")) == "404 unknown_reference"

    canceled = send_cancel(team.bo, reference, "Wrong month")
    expect canceled.status() == 200 and canceled.text_at("status") == "canceled"
    bos_id = send_approval(team.bo, team.drafted()).text_at("approved.by")
    expect canceled.text_at("canceled.by") == bos_id
    expect canceled.text_at("canceled.reason") == "Wrong month"
    expect team.look_at(reference).text_at("canceled.at") == canceled.text_at("canceled.at")

    expect refusal(send_cancel(team.bo, reference)) == "409 wrong_status"
    expect refusal(team.ann.put("/batches/{reference}", march)) == "409 wrong_status"
    expect refusal(send_approval(team.bo, reference)) == "409 wrong_status"
    expect team.cy.get("/batches?status=canceled").contains(reference)
    expect not team.cy.get("/batches?status=draft").contains(reference)
    expect team.cy.get("/batches/{reference}/payments.csv").contains("Acme Ltd")
  })
}

test "a reason has a title's rules" {
  with_settle_time(3s, () => {
    team = hire_team()
    reference = team.drafted()
    for reason in ["", "a".repeat(141), "two\nlines", "\u{3164}", "soft\u{ad}hyphen"] {
      expect send_cancel(team.ann, reference, reason).status() == 400
    }

    expect team.ann.post("/batches/{reference}/cancel", `{}`).status() == 400
    expect send_cancel(team.ann, reference, "é".repeat(140)).status() == 200
  })
}

test "an approved batch that is canceled keeps its approval, and can't be sealed" {
  with_settle_time(3s, () => {
    team = hire_team()
    since = checkpoint()
    reference = team.approved()
    approval = team.look_at(reference).json_at("approved")
    expect send_cancel(team.ann, reference).json_at("approved") == approval
    expect refusal(send_seal(team.ann, reference)) == "409 wrong_status"
    wait(1m)
    expect since.outgoing_calls("").is_empty()
  })
}

test "an operator cancels a refused batch, which is never sent again" {
  with_settle_time(3s, () => {
    (team, bank) = (hire_team(), bank_caller())
    reference = refused(team)
    since = checkpoint()
    for client in [team.ann, team.bo] {
      expect refusal(send_cancel(client, reference)) == "403 not_your_duty"
    }

    expect send_cancel(team.cy, reference).status() == 200
    canceled = team.look_at(reference)
    expect canceled.text_at("status") == "canceled" and canceled.int_at("transmission.sends") == 1
    expect refusal(send_retry(team.cy, reference)) == "409 wrong_status"
    for total in ["100.00", "99.00"] {
      before = checkpoint()
      expect refusal(send_receipt(bank, reference, total)) == "409 canceled"
      expect before.log_lines().any(line => {
        line.contains(reference) and line.contains("needs an operator")
      })
    }

    restart_after(:kill)
    wait(1h)
    expect team.look_at(reference).body == canceled.body and since.outgoing_calls("").is_empty()
  })
}

test "a refused batch can't be canceled while it's being retried, or once it's transmitted" {
  with_settle_time(3s, () => {
    team = hire_team()
    reference = refused(team)
    expect send_retry(team.cy, reference).status() == 202
    expect refusal(send_cancel(team.cy, reference)) == "409 may_be_at_bank"
    expect becomes_true(5s, () => team.status_of(reference) == "transmitted")
    expect refusal(send_cancel(team.cy, reference)) == "409 wrong_status"
  })
}

test "an operator cancels a sealed batch that has never been sent, and then it never is" {
  with_settle_time(1m, () => {
    team = hire_team()
    set_peer("bank", each(:status(503), :slow(10s), :stall, :down))
    reference = team.sealed(for_invoice)
    wait(2s)
    expect team.look_at(reference).int_at("transmission.sends") == 0
    for client in [team.ann, team.bo] {
      expect refusal(send_cancel(client, reference)) == "403 not_your_duty"
    }

    expect send_cancel(team.cy, reference).status() == 200
    canceled = team.look_at(reference)
    expect team.ann.post("/batches", for_invoice).status() == 201

    set_peer("bank", :ok)
    if each(false, true) { restart_after(:kill) }
    wait(20m)
    expect Peers.received == 0 and team.look_at(reference).body == canceled.body

    // Its job has ended, and isn't failing over and over.
    since = checkpoint()
    restart_after(:kill)
    wait(1h)
    expect since.outgoing_calls("").is_empty() and not since.was_logged("transmissions failed")
  })
}

test "a batch that has been sent can't be canceled while the bank doesn't say what became of it" {
  with_settle_time(3s, () => {
    team = hire_team()
    Peers.set_habit(each(Habit.is_busy, Habit.loses))
    reference = team.sealed()
    expect becomes_true(1s, () => Peers.received == 1)
    set_peer("bank", each(:stall, :down))
    for _ in 0..2 {
      for client in [team.ann, team.cy] {
        expect refusal(send_cancel(client, reference)) == "409 may_be_at_bank"
      }

      wait(30s)
    }

    Peers.set_habit(:prompt)
    set_peer("bank", :ok)
    expect send_retry(team.cy, reference).status() == 202
    expect becomes_true(25s, () => team.status_of(reference) == "transmitted")
    expect Peers.received == 2
  })
}

// Seals a batch, and returns it as it's shown once the bank has answered its send with this status.
fn answered_with(status: Int, team: Team) -> Reply {
  Peers.set_error_status(status)
  reference = team.sealed(paying("100.00"))
  expect becomes_true(1s, () => team.look_at(reference).contains("problem"))
  shown = team.look_at(reference)
  expect shown.text_at("status") == "sealed" and shown.int_at("transmission.sends") == 1
  shown
}

test "a 400 or a 413 from the bank is a refusal, so the batch can be canceled" {
  with_settle_time(1s, () => {
    team = hire_team()
    shown = answered_with(each(400, 413), team)
    expect shown.text_at("transmission.problem") == "refused"
    expect send_cancel(team.cy, shown.text_at("reference")).status() == 200
  })
}

test "a 403 or a 409 from the bank is no refusal, so the batch is sent again and not canceled" {
  (status, problem) = each((403, "not_authorized"), (409, "unclear_answer"))
  with_settle_time(1s, () => {
    team = hire_team()
    shown = answered_with(status, team)
    reference = shown.text_at("reference")
    expect shown.text_at("transmission.problem") == problem
    expect refusal(send_cancel(team.cy, reference)) == "409 may_be_at_bank"

    Peers.set_error_status(none)
    expect becomes_true(1m, () => team.status_of(reference) == "transmitted")
    wait(1h)
    expect Peers.accepted.keys() == [reference] and Peers.received == 2
  })
}

test "a batch can't be canceled if the bank has its reference with another total" {
  with_settle_time(3s, () => {
    team = hire_team()
    reference = team.approved()
    Peers.has_from_before(reference, 99.00)
    _ = send_seal(team.ann, reference)
    expect becomes_true(2s, () => team.look_at(reference).contains("total_differs"))
    expect team.look_at(reference).int_at("transmission.sends") == 0
    expect refusal(send_cancel(team.cy, reference)) == "409 may_be_at_bank"

    // A retry clears the problem, but the bank still has the batch.
    set_peer("bank", :down)
    expect send_retry(team.cy, reference).status() == 202
    expect refusal(send_cancel(team.cy, reference)) == "409 may_be_at_bank"
    restart_after(:kill)
    expect becomes_true(5s, () => team.look_at(reference).contains("no_answer"))
    expect refusal(send_cancel(team.cy, reference)) == "409 may_be_at_bank"
  })
}

// Each of these delays is within the minute that the tests below give the bank to settle.
table Line | response: PeerResponse {
  clear    | :ok
  down     | :down
  stalled  | :stall
  slow     | :slow(30s)
  late     | :late(40s)
}

type Seconds = Int where 0 <= it <= 90
type Event = retry | pause(Seconds) | stop(Stop) | bank(Habit) | line(Line)
type Events = List<Event> where it.size <= 10

fn play(event: Event, team: Team, reference: Str) {
  match event {
    :retry => _ = send_retry(team.cy, reference)
    :pause(seconds) => wait(1s * seconds)
    :stop(how) => restart_after(how)
    :bank(habit) => Peers.set_habit(habit)
    :line(line) => set_peer("bank", line.response, optional: true)
  }
}

// An operator tries to cancel all the while, but first waits for this many refusals.
type Patience = Int where 0 <= it <= 2

test "whatever the bank does, a batch ends up canceled or paid, and never both" (
  first: Habit,
  events: Events,
  patience: Patience,
) {
  set_time_limit(5m)
  with_settle_time(1m, () => {
    team = hire_team()
    Peers.set_habit(each(first, Habit.refuses))
    reference = team.sealed()
    var canceled: Text? = none, refusals_left: Int = patience
    for event in [Event.pause(1)] + events + [Event.line(:clear), :bank(:refuses), :pause(90)] {
      play(event, team, reference)
      if canceled is not none { continue }
      is_refused = team.look_at(reference).contains("refused")
      if is_refused and refusals_left > 0 {
        refusals_left -= 1
        expect send_retry(team.cy, reference).status() == 202
      } else if send_cancel(team.cy, reference).status() == 200 {
        canceled = team.look_at(reference).body
      } else {
        expect not is_refused
      }
    }

    Peers.set_habit(:prompt)
    wait(15m)
    _ = send_retry(team.cy, reference)
    wait(2m)
    expect Peers.accepted.has(reference) == (canceled is none)
    if canceled is some(shown) { expect team.look_at(reference).body == shown }
  })
}

test "an operator's cancel is refused only once a send has begun, and no send follows it" (
  first: Line,
  events: Events,
) {
  set_time_limit(5m)
  with_settle_time(1m, () => {
    team = hire_team()
    set_peer("bank", first.response, optional: true)
    reference = team.sealed()
    for event in events { play(event, team, reference) }

    is_canceled = send_cancel(team.cy, reference).status() == 200
    shown = team.look_at(reference)
    expect is_canceled or shown.int_at("transmission.sends") > 0

    set_peer("bank", :ok)
    Peers.set_habit(:prompt)
    wait(15m)
    if is_canceled {
      expect not Peers.accepted.has(reference) and team.look_at(reference).body == shown.body
    }
  })
}

test "when a cancel races the first send, it either stops the batch or gets 409" {
  set_time_limit(5m)
  with_settle_time(3s, () => {
    team = hire_team()
    reference = team.approved()
    Peers.set_lag(1s)
    if each(false, true) { set_disk_fault(:slow(10ms)) }
    delay = each(900ms, 1s, 1010ms, 1100ms)
    reply = simulate(only: [], () => {
      _ = send_seal(team.ann, reference)
      wait(delay)
      send_cancel(team.cy, reference)
    })

    wait(1m)
    if reply.status() == 200 {
      expect Peers.received == 0 and team.status_of(reference) == "canceled"
    } else {
      expect reply.status() == 409 and team.status_of(reference) == "transmitted"
    }
  })
}

test "when a cancel races a seal, a retry or an acknowledgment, it wins or gets 409" {
  set_time_limit(5m)
  with_settle_time(3s, () => {
    (team, bank) = (hire_team(), bank_caller())
    rival = each("seal", "retry", "acknowledge")
    reference = if rival == "seal" { team.approved() } else { refused(team) }
    (canceled, other) = simulate(
      only: [],
      () => tasks.all(
        () => send_cancel(team.cy, reference),
        () => match rival {
          "seal" => send_seal(team.ann, reference)
          "retry" => send_retry(team.cy, reference)
          else => send_receipt(bank, reference, "100.00")
        },
      ),
    )

    is_canceled = canceled.status() == 200
    expect is_canceled or canceled.status() == 409

    // A seal that comes first doesn't stop the cancel, unless a send has begun too.
    is_other_first = not is_canceled or (rival == "seal" and canceled.body.contains(`"sealed"`))
    expect if is_other_first { other.status() is 200 | 202 } else { other.status() == 409 }
    wait(1m)
    expect (team.status_of(reference) == "canceled") == is_canceled
    expect Peers.accepted.has(reference) == (not is_canceled and rival != "acknowledge")
  })
}

test "whatever fails, a cancel that was answered is kept" {
  set_time_limit(5m)
  with_settle_time(3s, () => {
    team = hire_team()
    reference = refused(team)
    reply = simulate(() => send_cancel(team.cy, reference))
    _ = send_retry(team.cy, reference)
    wait(1m)
    is_canceled = team.status_of(reference) == "canceled"
    expect is_canceled or reply.end is not :status(200)
    expect Peers.accepted.has(reference) == not is_canceled
  })
}
