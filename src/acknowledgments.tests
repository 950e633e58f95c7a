import tasks
import server/scenarios { Peers, anonymous, becomes_true, set_peer, wait }
import ./office { admin, bank_caller, for_invoice, hire_team, log_in, send_receipt, with_server }
import ./test_bank { Habit, TestBank }

with scenarios, Peers = TestBank {}

test "the bank acknowledges a batch by its reference and total, and may do so again" {
  with_server(() => {
    (team, bank) = (hire_team(), bank_caller())
    reference = team.sealed()
    wait(1s)
    expect send_receipt(bank, reference).text_at("status") == "acknowledged"
    first = team.look_at(reference)
    expect first.text_at("status") == "acknowledged"

    wait(1s)
    expect send_receipt(bank, reference).status() == 200
    expect send_receipt(bank, reference, "1.00").text_at("error") == "wrong_total"
    expect team.look_at(reference).body == first.body
  })
}

test "an unknown reference or a wrong total is refused" {
  with_server(() => {
    (team, bank) = (hire_team(), bank_caller())
    reference = team.sealed()
    wait(1s)
    unknown = send_receipt(bank, "{reference}0")
    expect unknown.status() == 404 and unknown.text_at("error") == "unknown_reference"
    for total in ["1250.74", "1250.76", "125075", "-1250.75", "0"] {
      refusal = send_receipt(bank, reference, total)
      expect refusal.status() == 409 and refusal.text_at("error") == "wrong_total"
    }

    expect send_receipt(bank, reference, "1250.751").status() == 400
    expect team.status_of(reference) == "transmitted"
  })
}

test "an acknowledgment's extra fields are ignored, unlike any other request's" {
  with_server(() => {
    (team, bank) = (hire_team(), bank_caller())
    reference = team.sealed(for_invoice)
    wait(1s)
    extra = each(`"paid_at":"2027-01-07"`, `"fees":[{"total":99.00}],"Total":1,"note":null`)
    start = "\{\"reference\":\"{reference}\",{extra}"
    expect bank.post("/acknowledgments", start + "}").status() == 400
    refusal = bank.post("/acknowledgments", start + `,"total":99.00}`)
    expect refusal.status() == 409 and refusal.text_at("error") == "wrong_total"
    expect bank.post("/acknowledgments", start + `,"total":100.00}`).status() == 200
    expect team.status_of(reference) == "acknowledged"

    mistyped = for_invoice.replace(`"INV-1"`, `"INV-2","invoice_totl":200.00`)
    expect team.ann.post("/batches", mistyped).status() == 400
  })
}

test "a batch that was never sent can't be acknowledged" {
  with_server(() => {
    (team, bank) = (hire_team(), bank_caller())
    set_peer("bank", :down)
    references = [team.drafted(), team.approved(), team.sealed()]
    wait(1s)
    for reference in references {
      expect send_receipt(bank, reference).text_at("error") == "not_sent"
    }
  })
}

test "only the bank acknowledges, and only while its key lasts" {
  with_server(() => {
    (team, former_bank) = (hire_team(), bank_caller())
    _ = admin().delete("/bank-keys/{admin().get("/bank-keys").text_at("keys.0.id")}")
    reference = team.sealed()
    wait(1s)
    for client in [anonymous(), team.ann, team.cy, log_in("bo"), admin(), former_bank] {
      expect send_receipt(client, reference).status() == 401
    }
  })
}

test "an acknowledgment may overtake the bank's reply to the batch, or stand in for it" {
  with_server(() => {
    (team, bank) = (hire_team(), bank_caller())
    Peers.set_habit(each(Habit.slow_to_reply, Habit.slow_to_file))
    reference = team.sealed()
    wait(3s)
    expect team.status_of(reference) == "sealed"
    expect send_receipt(bank, reference).status() == 200

    first = team.look_at(reference)
    expect first.text_at("transmitted_at") == first.text_at("acknowledged_at")
    wait(2m)
    expect team.look_at(reference).body == first.body and Peers.received == 1
  })
}

test "whatever fails, an acknowledgment that was answered is kept" {
  set_time_limit(5m)
  with_server(() => {
    (team, bank) = (hire_team(), bank_caller())
    reference = team.sealed()
    expect becomes_true(1s, () => Peers.received == 1)
    replies = simulate(() => tasks.map_index(2, _ => send_receipt(bank, reference)))
    if replies.any(reply => reply.end is :status(200)) {
      expect team.status_of(reference) == "acknowledged"
    }

    expect send_receipt(bank, reference).status() == 200
  })
}
