// Taking over a colleague's draft.
import tasks
import server/scenarios { Peers, Reply, TestClient, becomes_true, wait }
import /test/drafts { paying, usual_account }
import ./office {
  add_person, admin, bank_caller, hire, hire_team, key_for, log_in, refusal, restart_after,
  send_approval, send_cancel, send_seal, send_take_over, with_server,
}
import ./test_bank { TestBank }

with scenarios, Peers = TestBank {}

data Person { id: Text, client: TestClient }

fn Person.new(name: Str, duties: [Text] = ["clerk"]) -> Person {
  id = add_person(name, duties)
  Person { id, client: log_in(name) }
}

fn Person.draft(self, body: Str) -> Text { @client.post("/batches", body).text_at("reference") }

fn Person.look_at(self, reference: Str) -> Reply { @client.get("/batches/{reference}") }

fn Person.revise(self, reference: Str, amount: Str) -> Reply {
  @client.put("/batches/{reference}", paying(amount, "INV-1"))
}

fn Person.take_over(self, reference: Str) -> Reply { send_take_over(@client, reference) }

test "a draft passes from clerk to clerk, and goes on to the bank" {
  with_server(() => {
    (ann, di, flo) = (Person("ann"), Person("di"), Person("flo"))
    (bo, cy) = (Person("bo", ["approver"]), Person("cy", ["operator"]))

    // A take-over changes the drafter alone.
    drafted = ann.client.post("/batches", paying("100.00", "INV-1"))
    a = drafted.text_at("reference")
    expect drafted.text_at("drafter") == ann.id
    expect refusal(di.revise(a, "90.00")) == "403 not_the_drafter"
    taken = di.take_over(a)
    expect taken.status() == 200 and taken.text_at("drafter") == di.id
    expect cy.client.get("/batches?status=draft").text_at("batches.0.drafter") == di.id
    expect taken.int_at("revision") == 1 and taken.json_at("total") == "100.00"
    expect taken.json_at("drafted") == drafted.json_at("drafted")
    expect taken.body.replace(di.id, ann.id) == drafted.body
    invoice = cy.client.get("/invoices?account={usual_account}&invoice=INV-1")
    expect invoice.json_at("pending") == "100.00" and invoice.int_at("payments.size") == 1

    // Only the new drafter revises it, even after a restart.
    expect refusal(ann.revise(a, "90.00")) == "403 not_the_drafter"
    revised = di.revise(a, "90.00")
    expect revised.status() == 200 and revised.int_at("revision") == 2
    again = di.take_over(a)
    expect again.status() == 200 and again.body == revised.body
    restart_after(:kill)
    expect cy.look_at(a).text_at("drafter") == di.id
    expect refusal(ann.revise(a, "90.00")) == "403 not_the_drafter"

    // Only a clerk takes it over.
    for client in [bo.client, cy.client, admin()] {
      expect refusal(send_take_over(client, a)) == "403 not_your_duty"
    }

    expect send_take_over(bank_caller(), a).status() == 401
    expect refusal(flo.take_over("nothing")) == "404 unknown_reference"
    expect refusal(cy.take_over("nothing")) == "403 not_your_duty"
    expect cy.look_at(a).text_at("drafter") == di.id

    // It's taken from someone who has left, and goes back to the clerk who started it.
    expect admin().delete("/people/{di.id}").status() == 204
    by_key = send_take_over(key_for("flo"), a)
    expect by_key.status() == 200 and by_key.text_at("drafter") == flo.id
    expect ann.take_over(a).status() == 200
    expect refusal(flo.revise(a, "95.00")) == "403 not_the_drafter"
    last = ann.revise(a, "95.00")
    expect last.status() == 200 and last.int_at("revision") == 3

    // Once it's approved, it keeps its last drafter.
    expect send_approval(bo.client, a, 3).status() == 200
    for clerk in [flo, ann] { expect refusal(clerk.take_over(a)) == "409 wrong_status" }
    expect refusal(cy.take_over(a)) == "403 not_your_duty"
    expect send_seal(flo.client, a).status() == 200
    expect becomes_true(65s, () => cy.look_at(a).text_at("status") == "transmitted")
    wait(1h)
    expect Peers.received == 1 and Peers.accepted.get(a)?.total == 95.00
    expect cy.look_at(a).text_at("drafter") == ann.id

    // So does one that's canceled.
    b = ann.draft(paying("5.00"))
    expect flo.take_over(b).status() == 200 and send_cancel(cy.client, b).status() == 200
    expect refusal(ann.take_over(b)) == "409 wrong_status"
    expect cy.look_at(b).text_at("drafter") == flo.id
  })
}

test "a draft that was taken over keeps its place in lists" {
  with_server(() => {
    (team, di) = (hire_team(), Person("di"))
    references = List.filled_by(3, _ => team.drafted())
    for at in [1, 0] { expect di.take_over(references[at]).status() == 200 }
    for path in ["/batches", "/batches?status=draft"] {
      listed = team.cy.get(path)
      expect listed.int_at("batches.size") == 3
      for at, reference in references {
        expect listed.text_at("batches.{at}.reference") == reference
        expect (listed.text_at("batches.{at}.drafter") == di.id) == (at < 2)
      }
    }
  })
}

test "nobody approves a draft that they have had, even once a colleague has taken it" {
  with_server(() => {
    both: [Text] = ["clerk", "approver"]
    (ann, di, flo) = (Person("ann", both), Person("di", both), Person("flo", both))
    reference = ann.draft(paying("100.00", "INV-1"))
    expect di.take_over(reference).status() == 200
    expect di.revise(reference, "9000.00").status() == 200
    expect flo.take_over(reference).status() == 200
    restart_after(:kill)
    for person in [ann, di, flo] {
      expect refusal(send_approval(person.client, reference, 2)) == "403 own_batch"
    }

    expect send_approval(hire("bo", both), reference, 2).status() == 200
  })
}

test "a repeated request doesn't take a draft back" {
  with_server(() => {
    (ann, di) = (Person("ann"), Person("di"))
    reference = ann.draft(paying("100.00", "INV-1"))
    keyed = di.client.with_header("idempotency-key", "mine")
    first = send_take_over(keyed, reference)
    expect ann.take_over(reference).status() == 200
    expect send_take_over(keyed, reference).body == first.body
    expect ann.look_at(reference).text_at("drafter") == ann.id
  })
}

test "of clerks who take over a draft at once, just one can revise it" {
  with_server(() => {
    reference = Person("ann").draft(paying("100.00", "INV-1"))
    clerks = ["di", "flo", "gus"].map(name => Person(name))
    replies = simulate(only: [], () => tasks.map(clerks, 3, clerk => clerk.take_over(reference)))
    expect replies.map(reply => reply.text_at("drafter")) == clerks.map(clerk => clerk.id)

    drafter = clerks[0].look_at(reference).text_at("drafter")
    expect clerks.any(clerk => clerk.id == drafter)
    for clerk in clerks {
      expect clerk.revise(reference, "90.00").status()
        == if clerk.id == drafter { 200 } else { 403 }
    }
  })
}

test "a revision that races a take-over is saved before it, or not at all" {
  with_server(() => {
    (ann, di) = (Person("ann"), Person("di"))
    reference = ann.draft(paying("100.00", "INV-1"))
    (revised, taken) = simulate(
      only: [],
      () => tasks.all(() => ann.revise(reference, "90.00"), () => di.take_over(reference)),
    )

    is_saved = revised.status() == 200
    if not is_saved { expect refusal(revised) == "403 not_the_drafter" }
    for shown in [taken, di.look_at(reference)] {
      expect shown.text_at("drafter") == di.id
      expect shown.json_at("total") == if is_saved { "90.00" } else { "100.00" }
    }
  })
}

test "someone who takes over and approves at once does only one of them" {
  with_server(() => {
    (ann, di) = (Person("ann"), Person("di", ["clerk", "approver"]))
    reference = ann.draft(paying("100.00", "INV-1"))
    (taken, approved) = simulate(
      only: [],
      () => tasks.all(() => di.take_over(reference), () => send_approval(di.client, reference)),
    )

    shown = ann.look_at(reference)
    if taken.status() == 200 {
      expect refusal(approved) == "403 own_batch"
      expect shown.text_at("status") == "draft" and shown.text_at("drafter") == di.id
    } else {
      expect refusal(taken) == "409 wrong_status" and approved.status() == 200
      expect shown.text_at("status") == "approved" and shown.text_at("drafter") == ann.id
    }
  })
}
