// These give the client the exact bytes of a bank's response, over a simulated network.
import client
import fake_net
import tasks
import server/fakes
import /test/raw_http { response }

with fake_net, Http = client.new_pool()

const receipt = `{"reference":"r1","total":12.50}`

// Returns what the bank received, and the call's result or its problem.
fn exchange(reply: Str, call: concurrent fn(Bank) -> Text fails Problem) -> (Text, Text) {
  bank = Bank.new(web.Client { site: web.site("http://bank:80") }, 1m)
  tasks.all(
    () => fakes.serve_once(80, reply),
    () => {
      _ = tasks.sleep(1ms)  // so that the bank is listening
      call(bank) catch problem { "{problem.name}" }
    },
  )
}

fn answer_to_question(reply: Str) -> Text {
  exchange(reply, bank => "{bank.look_up("r1", 12.50) is not none}").1
}

const usual = Payment { payee: "Acme", account: "GB1", amount: 12.50 }

fn submission(reply: Str, payment: Payment = usual) -> (Text, Text) {
  contents = Contents.of("March", [payment]) else panic("one payment can't overflow")
  exchange(reply, bank => {
    _ = bank.submit("r1", contents)
    "accepted"
  })
}

test "only the bank's own word shows that it has a batch, or hasn't" {
  (reply, expected) = each(
    (response(200, receipt), "true"),
    (response(404, `{"error":"unknown_reference"}`), "false"),
    (response(404, "<h1>Not Found</h1>"), "unclear_answer"),
    (response(404, `{"error":"not_found"}`), "unclear_answer"),
    (response(500, `{"error":"unknown_reference"}`), "unclear_answer"),
    (response(500, receipt), "unclear_answer"),
    (response(200, "<h1>Back soon</h1>"), "unclear_answer"),
    (response(200, receipt.replace("r1", "r2")), "unclear_answer"),
    (response(200, receipt.replace("12.50", "12.51")), "total_differs"),
    (response(401, ""), "not_authorized"),
    (response(200, receipt).trim_suffix("}"), "no_answer"),
  )

  expect answer_to_question(reply) == expected
}

test "the bank is sent the reference, the total and every payment" {
  (received, outcome) = submission(response(201, receipt))
  expect outcome == "accepted"
  expect received.starts_with("POST /batches ") and received.contains("idempotency-key: r1\r\n")
  expect received.ends_with(
    `{"reference":"r1","total":12.50,"payments":[{"payee":"Acme","account":"GB1","amount":12.50,"memo":""}]}`
  )
}

test "the bank is sent an invoice's number as it was typed, but not its total" {
  payment = Payment { ..usual, invoice: " inv-0042", invoice_total: 1000.00 }
  expect submission(response(201, receipt), payment).0.ends_with(
    `"payments":[{"payee":"Acme","account":"GB1","amount":12.50,"memo":"","invoice":" inv-0042"}]}`
  )
}

test "a batch counts as accepted only with its receipt" {
  expect submission(response(422, "")).1 == "refused"
  expect submission(response(503, "")).1 == "unclear_answer"
  expect submission(response(200, "")).1 == "unclear_answer"
  expect submission(response(201, receipt.replace("12.50", "1"))).1 == "total_differs"
  inexact = receipt.replace("12.50", "12.500000000000002")
  expect submission(response(201, inexact)).1 == "unclear_answer"
  expect submission("").1 == "no_answer"
}

test "a call connects again after a handshake that timed out, but never once it may have left" {
  bank = Bank.new(web.Client { site: web.site("https://bank.example") }, 1m)
  contents = Contents.of("March", [usual]) else panic("one payment can't overflow")
  stalled = web.SendResult.not_sent(:timed_out)
  with Http = web.FakeHttp { replies: [stalled, stalled, web.reply(201, receipt)] } {
    expect bank.submit("r1", contents).reference == "r1"
  }

  with Http = web.FakeHttp { replies: [stalled, :timed_out, web.reply(201, receipt)] } {
    expect bank.submit("r1", contents) fails :no_answer
  }
}

test "a call that can't connect gets all of its time, and no more" {
  bank = Bank.new(web.Client { site: web.site("http://bank:80") }, 1m)
  fake_net.Network.dials(80, 0, [:silent])
  began = Clock.monotonic()
  expect bank.look_up("r1", 12.50) fails :no_answer
  expect 60s <= Clock.monotonic() - began <= 61s
}
