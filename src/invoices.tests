// Paying invoices, through the routes.
import json
import server/scenarios { Peers, Reply, TestClient }
import ./office { hire_team, with_server }
import ./test_bank { TestBank }

with scenarios, Peers = TestBank {}

const x = "GB29NWBK60161331926819"

// A payment, as JSON. The amounts are texts, so that they can be ones that are refused.
fn pay(amount: Str, invoice: Str? = none, of: Str? = none, to: Str = x) -> Text {
  var fields = "\"payee\":\"Acme\",\"account\":\"{to}\",\"amount\":{amount},\"memo\":\"\""
  if invoice is some(number) { fields.add(",\"invoice\":{json.quote(number)}") }
  if of is some(total) { fields.add(",\"invoice_total\":{total}") }
  "\{{fields}\}"
}

fn batch_of(payments: [Text]) -> Text { `{"title":"May","payments":[` + payments.join(",") + "]}" }

fn draft(clerk: TestClient, payments: [Text]) -> Reply {
  clerk.post("/batches", batch_of(payments))
}

fn revise(clerk: TestClient, reference: Str, payments: [Text]) -> Reply {
  clerk.put("/batches/{reference}", batch_of(payments))
}

test "a batch shows each invoice with its total, and how many payments have none" {
  with_server(() => {
    team = hire_team()
    reply = draft(team.ann, [pay("100.00", "INV-007"), pay("20.00")])
    expect reply.json_at("total") == "120.00" and reply.int_at("without_invoice") == 1
    expect team.cy.get("/batches").int_at("batches.0.without_invoice") == 1

    reference = reply.text_at("reference")
    shown = team.look_at(reference)
    expect shown.int_at("without_invoice") == 1
    expect shown.json_at("payments.0") == pay("100.00", "INV-007", of: "100.00")
    expect shown.json_at("payments.1") == pay("20.00")

    part = pay("30.00", " inv/8 ", of: "90.00")
    expect revise(team.ann, reference, [part]).int_at("without_invoice") == 0
    expect team.look_at(reference).json_at("payments.0") == part
  })
}

test "a bad invoice number or total is refused" {
  with_server(() => {
    team = hire_team()
    reference = team.drafted()
    bad_numbers = ["", " ", "--", "É1", "a".repeat(36), "A\t1", "A\u{7f}"]
    bad_totals = ["49.99", "0", "-50.00", "50.001", "92233720368547758.08"]
    for payment in bad_numbers.map(number => pay("50.00", number))
        + bad_totals.map(total => pay("50.00", "K1", of: total))
        + [pay("50.00", of: "50.00")] {
      expect draft(team.ann, [payment]).status() == 400
      expect revise(team.ann, reference, [payment]).status() == 400
    }

    for payment in [
      pay("50.00", "a".repeat(35)),
      pay("50.00", " ~7"),
      pay("50.00", "K1", of: "50.00"),
      pay("50.00", "K2", of: "92233720368547758.07"),
      pay("50.00", of: "null").replace(`"memo":""`, `"invoice":null`),
    ] {
      expect draft(team.ann, [payment]).status() == 201
    }
  })
}
