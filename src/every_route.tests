// These find each route by themselves, including any that is added later.
import server/access_test { Customer }
import server/request_search
import server/scenarios { Peers, set_peer, wait }
import ./office {
  admin, bank_caller, hire, key_for, march, send_approval, send_seal, send_take_over, with_server,
}
import ./test_bank { TestBank }

with scenarios, Peers = TestBank {}

fn with_new_bank(scene: fn()) {
  Peers.forget_everything()
  with_server(scene)
}

// Hires a team, and takes a batch through each step, so that every route has a request that works.
fn set_up_team(name: Str) -> Customer {
  (clerk, approver) = (hire("{name}-clerk", ["clerk"]), hire("{name}-approver", ["approver"]))
  (operator, reader) = (hire("{name}-operator", ["operator"]), hire("{name}-reader", []))
  colleague = hire("{name}-colleague", ["clerk"])
  leaver_id = office.add_person("{name}-leaver", ["clerk", "approver", "operator"])
  (boss, bank) = (admin(), bank_caller())
  body = march
    .replace("March", "{name}'s March")
    .replace(`"amount"`, "\"invoice\":\"{name}-7\",\"invoice_total\":900000.00,\"amount\"")
  references = List.filled_by(4, _ => clerk.post("/batches", body).text_at("reference"))
  for heir in [colleague, clerk] { expect send_take_over(heir, references[0]).status() == 200 }
  expect clerk.put("/batches/{references[0]}", body).status() == 200
  for reference in references[1..] { expect send_approval(approver, reference).status() == 200 }

  expect reader.get("/invoices?account=00123456&invoice={name}-7").status() == 200

  _ = send_seal(clerk, references[2])
  wait(1s)
  receipt = "\{\"reference\":\"{references[2]}\",\"total\":1250.75\}"
  expect bank.post("/acknowledgments", receipt).status() == 200

  Peers.set_habit(:refuses)
  _ = send_seal(clerk, references[3])
  expect operator.post("/batches/{references[3]}/retry", "").status() == 202

  Customer {
    people: [clerk, colleague, approver, operator, reader, key_for("{name}-clerk")],
    staff: [boss, bank],
    staff_only: ["/people/*", "/bank-keys/*", "/acknowledgments"],
    refused: [(reader, "POST PUT /batches/*")],
    leavers: [(key_for("{name}-leaver"), boss.new_request("DELETE", "/people/{leaver_id}", ""))],
  }
}

// The team shares its batches and their invoices, but not its keys.
test "each route refuses whoever may not use it" {
  set_time_limit(5m)
  access_test.run(with_new_bank, set_up_team, [
    :shared("/batches/*"),
    :shared("/invoices"),
    :shared_table("batches"),
  ])
}

test "no sequence of requests breaks a rule or causes a panic" (seed: request_search.Seed) {
  set_time_limit(5m)
  request_search.run(with_new_bank, seed, set_up_team)
}
