// Paying invoices, through the routes.
import json
import tasks
import server/scenarios { Peers, Reply, TestClient, anonymous, becomes_true }
import /test/drafts { batch_of, pay, usual_account }
import ./office {
  Team, bank_caller, hire, hire_team, refusal, restart_after, send_approval, send_cancel, send_seal,
  with_server,
}
import ./test_bank { TestBank }

with scenarios, Peers = TestBank {}

const other_account = "DE89370400440532013000"

fn draft(clerk: TestClient, payments: [Text]) -> Reply {
  clerk.post("/batches", batch_of(payments))
}

fn revise(clerk: TestClient, reference: Str, payments: [Text]) -> Reply {
  clerk.put("/batches/{reference}", batch_of(payments))
}

test "a batch shows each invoice with its total, and how many payments have none" {
  with_server(() => {
    team = hire_team()
    reply = draft(team.ann, [pay("100.00", "INV-007"), pay("20.00")])
    expect reply.json_at("total") == "120.00" and reply.int_at("without_invoice") == 1
    expect team.cy.get("/batches").int_at("batches.0.without_invoice") == 1

    reference = reply.text_at("reference")
    shown = team.look_at(reference)
    expect shown.int_at("without_invoice") == 1
    expect shown.json_at("payments.0") == pay("100.00", "INV-007", of: "100.00", memo: "")
    expect shown.json_at("payments.1") == pay("20.00", memo: "")

    part = pay("30.00", " inv/8 ", of: "90.00", memo: "")
    expect revise(team.ann, reference, [part]).int_at("without_invoice") == 0
    expect team.look_at(reference).json_at("payments.0") == part
  })
}

test "a bad invoice number or total is refused" {
  with_server(() => {
    team = hire_team()
    reference = team.drafted()
    bad_numbers = ["", " ", "--", "É1", "a".repeat(36), "A\t1", "A\u{7f}"]
    bad_totals = ["49.99", "0", "-50.00", "50.001", "92233720368547758.08"]
    for payment in bad_numbers.map(number => pay("50.00", number))
        + bad_totals.map(total => pay("50.00", "K1", of: total))
        + [pay("50.00", of: "50.00")] {
      expect draft(team.ann, [payment]).status() == 400
      expect revise(team.ann, reference, [payment]).status() == 400
    }

    for payment in [
      pay("50.00", "a".repeat(35)),
      pay("50.00", " ~7"),
      pay("50.00", "K1", of: "50.00"),
      pay("50.00", "K2", of: "92233720368547758.07"),
      pay("50.00", "K3", of: "null").replace(`"K3"`, "null"),
    ] {
      expect draft(team.ann, [payment]).status() == 201
    }
  })
}

fn drafted(clerk: TestClient, payments: [Text]) -> Text {
  draft(clerk, payments).text_at("reference")
}

fn look_up(client: TestClient, invoice: Str) -> Reply {
  client.get("/invoices?account={usual_account}&invoice={invoice.percent_encode()}")
}

fn clash(payment: Int, problem: Str, batches: [Text]) -> Text {
  json.object().put("payment", payment).put("problem", problem).put("batches", batches).finish()
}

fn has_clashes(reply: Reply, expected: [Text]) -> Bool {
  refusal(reply) == "409 invoice_clash"
    and not reply.text_at("message").is_empty()
    and reply.int_at("clash_count") == expected.size
    and reply.json_at("clashes") == "[{expected.join(",")}]"
}

test "an invoice is paid once, however its number is spelled and whoever the payee is" {
  with_server(() => {
    (team, di) = (hire_team(), hire("di", ["clerk"]))
    a = drafted(team.ann, [pay("100.00", "INV-007"), pay("20.00")])
    again = [pay("5.00", to: other_account), pay("100.00", "inv 007", payee: "Bolt")]
    expect has_clashes(draft(di, again), [clash(2, "overpaid", [a])])
    expect has_clashes(draft(di, again.map(payment => payment.replace("100.00", "99.00"))), [
      clash(2, "other_total", [a]),
    ])
    expect team.cy.get("/batches").int_at("batches.size") == 1
    expect draft(di, [pay("100.00", "INV-007", to: other_account), pay("100.00", "INV-7")]).status()
      == 201

    // An account and a number don't run together.
    expect draft(di, [pay("1.00", "23", to: "1"), pay("1.00", "3", to: "12")]).status() == 201
  })
}

test "a draft can clash with itself, but any other refusal comes first" {
  with_server(() => {
    team = hire_team()
    twice = [pay("10.00", "K1"), pay("10.00", "K1")]
    expect has_clashes(draft(team.ann, twice), [clash(1, "overpaid", [])])
    expect refusal(draft(team.bo, twice)) == "403 not_your_duty"
    expect refusal(draft(team.ann, twice + [pay("92233720368547758.07")])) == "400 total_too_large"
    expect refusal(revise(team.ann, "nothing", twice)) == "404 unknown_reference"
    expect refusal(revise(team.ann, team.approved(), twice)) == "409 wrong_status"
    expect refusal(revise(team.bo, team.drafted(), twice)) == "403 not_your_duty"
  })
}

test "clashes are in the request's order, and name each other batch once, oldest first" {
  with_server(() => {
    team = hire_team()
    (oldest, part) = (team.drafted(), pay("1.00", "Z", of: "4.00"))
    newer = drafted(team.ann, [part, pay("1.00", "A"), part])
    expect revise(team.ann, oldest, [part]).status() == 200
    expect has_clashes(draft(team.ann, [pay("1.00", "fine"), part, pay("2.00", "A"), part]), [
      clash(2, "overpaid", [oldest, newer]),
      clash(3, "other_total", [newer]),
    ])
  })
}

test "a revision's payments take the place of the earlier ones" {
  with_server(() => {
    (team, di) = (hire_team(), hire("di", ["clerk"]))
    b = drafted(team.ann, [pay("300.00", "0042", of: "1000.00")])
    c = drafted(di, [pay("450.00", "0042", of: "1000.00")])
    expect has_clashes(draft(team.ann, [pay("250.01", "0042", of: "1000.00")]), [
      clash(1, "overpaid", [b, c]),
    ])

    (rest, too_much) = (pay("700.00", "0042", of: "1000.00"), pay("700.01", "0042", of: "1000.00"))
    expect revise(di, c, [rest]).status() == 200
    expect look_up(di, "0042").json_at("remaining") == "0.00"
    expect has_clashes(revise(di, c, [too_much]), [clash(1, "overpaid", [b])])
    expect team.look_at(c).int_at("revision") == 2 and team.look_at(c).json_at("total") == "700.00"
    expect refusal(revise(team.ann, c, [too_much])) == "403 not_the_drafter"
    expect revise(di, c, [pay("5.00")]).status() == 200
    expect look_up(di, "0042").json_at("remaining") == "700.00"
    expect draft(team.ann, [rest]).status() == 201
  })
}

// Approves and seals a batch, and waits until it shows `outcome`.
fn send_to_bank(team: Team, reference: Str, outcome: Str) {
  _ = send_approval(team.bo, reference)
  _ = send_seal(team.ann, reference)
  expect becomes_true(2s, () => team.look_at(reference).contains("\"{outcome}\""))
}

test "a refused batch counts until it's canceled, even after a kill" {
  with_server(() => {
    team = hire_team()
    payments = [pay("100.00", "INV-007"), pay("20.00")]
    a = drafted(team.ann, payments)
    Peers.set_habit(:refuses)
    send_to_bank(team, a, "refused")
    expect has_clashes(draft(team.ann, payments), [clash(1, "overpaid", [a])])
    restart_after(:kill)
    expect has_clashes(draft(team.ann, payments), [clash(1, "overpaid", [a])])

    expect send_cancel(team.cy, a).status() == 200
    expect team.look_at(a).text_at("payments.0.invoice") == "INV-007"
    expect refusal(look_up(team.cy, "INV-007")) == "404 unknown_invoice"
    expect draft(team.ann, [pay("99.00", "INV-007")]).status() == 201
  })
}

test "drafts that arrive at once don't overpay, and a repeat counts once" {
  with_server(() => {
    team = hire_team()
    part = [pay("10.00", "R1", of: "30.00")]
    clerks = List.filled_by(20, n => team.ann.with_header("idempotency-key", "draft-{n}"))
    replies = simulate(only: [], () => tasks.map(clerks, 20, clerk => draft(clerk, part)))
    expect replies.count(reply => reply.status() == 201) == 3
    saved = replies.filter(reply => reply.status() == 201).map(reply => reply.text_at("reference"))
    for n, reply in replies {
      if reply.status() == 201 {
        repeat = draft(clerks[n], part)
        expect repeat.status() == 201 and repeat.body == reply.body
      } else {
        expect has_clashes(reply, [clash(1, "overpaid", saved.sorted())])
      }
    }

    found = look_up(team.cy, "R1")
    expect found.json_at("pending") == "30.00" and found.int_at("payments.size") == 3
  })
}

test "payments that add up to more than any amount are a clash like any other" {
  with_server(() => {
    ann = hire("ann", ["clerk"])
    most = [pay("92233720368547758.07", "BIG")]
    first = drafted(ann, most)
    expect has_clashes(draft(ann, most), [clash(1, "overpaid", [first])])
    expect look_up(ann, "BIG").json_at("pending") == "92233720368547758.07"
  })
}

test "a lookup says what's paid, what's pending and what remains" {
  with_server(() => {
    (team, di) = (hire_team(), hire("di", ["clerk"]))
    b = drafted(team.ann, [pay("300.00", "0042", of: "1000.00")])
    send_to_bank(team, b, "transmitted")
    expect Peers.accepted[b].payments[0].invoice == "0042"
    sheet = team.cy.get("/batches/{b}/payments.csv").body
    expect sheet.lines()[1].ends_with(`,"'0042","1000.00"`)

    c = drafted(di, [pay("450.00", "0042", of: "1000.00")])
    expect look_up(team.cy, "00-42").body
      == `{"total":1000.00,"paid":300.00,"pending":450.00,"remaining":250.00,"payments":[`
        + `{"reference":"`
        + b
        + `","status":"transmitted","payment":1,"amount":300.00},`
        + `{"reference":"`
        + c
        + `","status":"draft","payment":1,"amount":450.00}]}`
    expect has_clashes(draft(team.ann, [pay("250.01", "0042", of: "1000.00")]), [
      clash(1, "overpaid", [b, c]),
    ])
    expect refusal(look_up(team.cy, "42")) == "404 unknown_invoice"
    expect refusal(team.cy.get("/invoices?account={other_account}&invoice=0042"))
      == "404 unknown_invoice"
  })
}

test "a lookup takes an account, a number and someone on the team" {
  with_server(() => {
    team = hire_team()
    _ = drafted(team.ann, [pay("1.00", "K1")])
    for query in [
      "",
      "invoice=K1",
      "account=&invoice=K1",
      "account=gb1&invoice=K1",
      "account={usual_account}",
    ] {
      expect team.cy.get("/invoices?{query}").status() == 400
    }

    for number in ["", "--", "É1", "a".repeat(36)] {
      expect look_up(team.cy, number).status() == 400
    }

    for client in [anonymous(), bank_caller()] { expect look_up(client, "K1").status() == 401 }
    for client in [team.bo, hire("ed", []), office.admin()] {
      expect look_up(client, "K1").status() == 200
    }
  })
}
