// Runs the built service against the fake bank, over real sockets and files. It takes the largest
// batch there can be through every route, and kills the service while the bank has yet to reply.
import error
import exec
import json { Json }
import tasks
import web
import /fake_bank/server as fake_bank
import /src/bank { Receipt }
import /src/contents { max_payments }
import ./service {
  bank_port, check, client, field, hire, log_in, password, service_url, start, url_at,
}

// Each text is as long as it may be, in the longest way that JSON can write a character.
fn largest_batch() -> Text {
  text = `\ud83d\ude00`.repeat(140)
  payments = List.filled_by(max_payments, at => {
    invoice = at.zero_pad(35).bytes.map(digit => "\\u00{Int(digit).hex(2)}").join("")
    "\{\"payee\":\"{text}\",\"account\":\"{"9".repeat(34)}\",\"amount\":9223372036854.77,"
      + "\"memo\":\"{text}\",\"invoice\":\"{invoice}\",\"invoice_total\":92233720368547758.07\}"
  })

  "\{\"title\":\"{text}\",\"payments\":[{payments.join(",")}]\}"
}

fn wait_until(what: Literal, holds: fn() -> Bool fails error.Error | json.Error) {
  for _ in 0..600 {
    if holds() { return }
    _ = tasks.sleep(100ms)
  }

  check(false, what)
}

fn try_service(url: Url, bank_url: Url) {
  var running = start(bank_url)
  admin = log_in(url, "boss")
  (clerk, approver) = (hire(url, admin, "ann", "clerk"), hire(url, admin, "bo", "approver"))
  operator = hire(url, admin, "cy", "operator")
  wanted_key = json.object().put("label", "bank").put("password", password).finish()
  bank_caller = client(url, field(admin.post("/bank-keys", :json(wanted_key)), "key"))

  batch = largest_batch()
  reference = field(hire(url, admin, "di", "clerk").post("/batches", :json(batch)), "reference")
  _ = clerk.post("/batches/{reference}/take-over", :empty)
  _ = clerk.request("/batches/{reference}", web.Request { method: "PUT", body: :json(batch) })
  shown = approver.get("/batches/{reference}").json()
  check(shown.at("payments").items().count() == max_payments, "every payment is shown")
  sheet = operator.get("/batches/{reference}/payments.csv")
  check(sheet.text().lines().size == max_payments + 1, "the sheet has every payment")
  _ = approver.post("/batches/{reference}/approve", :json(`{"revision":2}`))
  _ = clerk.post("/batches/{reference}/seal", :empty)

  upstream = web.Client { site: web.site(bank_url) }
  wait_until(
    "the bank gets it",
    () => upstream.send("/batches/{reference}", web.Request {}).status() == 200,
  )
  _ = operator.post("/batches/{reference}/retry", :empty)
  _ = exec.stop(running, :kill, 0s)
  running = start(bank_url)
  wait_until(
    "it's transmitted",
    () => operator.get("/batches?status=transmitted").body.contains(reference),
  )

  entry = upstream.get_json<fake_bank.Entry>("/batches/{reference}")
  check(entry.times_accepted == 1, "the bank accepted it once")
  check(entry.payment_count == max_payments, "the bank has every payment")
  receipt = json.encode(Receipt { reference, total: 92_233_720_368_547_700.00 })
  check(
    field(bank_caller.post("/acknowledgments", :json(receipt)), "status") == "acknowledged",
    "it's acknowledged",
  )

  unwanted = field(clerk.post("/batches", :json(batch)), "reference")
  canceled = operator.post("/batches/{unwanted}/cancel", :json(`{"reason":"A duplicate"}`))
  check(field(canceled, "status") == "canceled", "a copy of it is canceled")
  check(exec.stop(running, :term, 20s) is :exited(0), "it stops cleanly")
}

fn main() {
  (url, port) = (service_url(), bank_port())
  bank_url = url_at(port)
  _ = tasks.race(
    () => try_service(url, bank_url) catch e { panic("{e}") },
    () => fake_bank.serve(port, 15s) catch e { panic("{e}") },
  )
}
