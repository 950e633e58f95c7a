// Times the built service on the largest batches, once it has 200,000 invoices.
import exec
import json
import web
import /src/contents { max_payments }
import ./drafts { batch_of, pay, usual_account }
import ./service { bank_port, check, field, hire, log_in, service_url, start, url_at }

// Each payment is 1.00 toward the invoice that `number` gives for its position.
fn toward_invoices(total: Str, number: fn(Int) -> Text) -> Text {
  batch_of(List.filled_by(max_payments, at => pay("1.00", number(at), of: total)))
}

fn paid_in_full(name: Str) -> Text { toward_invoices("1.00", at => "{name}x{at}") }

// Makes a call, which has to get this status in under two seconds.
fn call(client: web.Client, method: Literal, path: Url, body: Text?, status: Int) -> web.Response {
  request = web.Request { method, body: if body is some(text) { :json(text) } else { :empty } }
  began = Clock.monotonic()
  :response(response) = client.send(path, request) else panic("there was no response")
  check(response.status == status, "it gets the right status")
  check(Clock.monotonic() - began < 2s, "it takes under two seconds")
  response
}

fn draft(clerk: web.Client, batch: Text) -> Text {
  field(call(clerk, "POST", "/batches", batch, 201), "reference")
}

fn try_full_payments(clerk: web.Client, colleague: web.Client) {
  for n in 0..20 { _ = draft(clerk, paid_in_full("{n}")) }
  batch = paid_in_full("H")
  h = draft(clerk, batch)

  refusal = call(clerk, "POST", "/batches", batch, 409).json()
  check(refusal.at("clash_count").int() == max_payments, "every clash is counted")
  first_clashes = List.filled_by(100, at => {
    json.object().put("payment", at + 1).put("problem", "overpaid").put("batches", [h]).finish()
  })

  check(refusal.at("clashes").json() == "[{first_clashes.join(",")}]", "the first 100 are shown")
  _ = call(clerk, "POST", "/batches/{h}/cancel", `{"reason":"A duplicate"}`, 200)
  again = draft(clerk, batch)
  _ = call(clerk, "PUT", "/batches/{again}", paid_in_full("J"), 200)

  // This one clashes with each of the twenty batches.
  _ = call(clerk, "PUT", "/batches/{again}", toward_invoices("1.00", at => "{at % 20}x{at}"), 409)
  _ = call(colleague, "POST", "/batches/{again}/take-over", none, 200)
}

fn try_part_payments(clerk: web.Client) {
  parts = toward_invoices("20.00", at => "Px{at}")
  for _ in 0..20 { _ = draft(clerk, parts) }
  _ = call(clerk, "POST", "/batches", parts, 409)

  all_for_one = toward_invoices("100000.00", _ => "Q")
  for _ in 0..10 { _ = draft(clerk, all_for_one) }
  _ = call(clerk, "POST", "/batches", all_for_one, 409)
  found = clerk.get("/invoices?account={usual_account}&invoice=q").json()
  check(found.at("payments").items().count() == 10 * max_payments, "a lookup has every payment")
}

fn main() {
  url = service_url()
  running = start(url_at(bank_port()))  // Nothing is sealed, so no bank has to listen there.
  admin = log_in(url, "boss")
  clerk = hire(url, admin, "ann", "clerk")
  try_full_payments(clerk, hire(url, admin, "di", "clerk"))
  try_part_payments(clerk)
  check(exec.stop(running, :term, 20s) is :exited(0), "it stops cleanly")
}
