// Opens data that was saved by the last release without take-overs. In it, the admin added ann, who
// drafted one payment. The zeros that pad those files were trimmed.
import exec
import web
import ./drafts { paying, usual_account }
import ./service { bank_port, check, field, hire, log_in, service_url, start, unpack_data, url_at }

const saved_files = embed "data_before_take_over/"
const anns_id = "m06647eb00b2bf8f9f2ead137abe4800d"
const reference = "06647eb00c9b282b6712198049072721"

fn revise(clerk: web.Client, amount: Literal) -> web.Response {
  body = paying(amount, "INV-1")
  clerk.request("/batches/{reference}", web.Request { method: "PUT", body: :json(body) })
}

fn main() {
  unpack_data(saved_files)
  url = service_url()
  running = start(url_at(bank_port()))  // Nothing is sealed, so no bank has to listen there.

  ann = log_in(url, "ann")
  check(field(ann.get("/batches/{reference}"), "drafter") == anns_id, "its starter is its drafter")
  check(revise(ann, "90.00").json().at("revision").int() == 2, "she revises it")

  flo = hire(url, log_in(url, "boss"), "flo", "clerk")
  taken = flo.post("/batches/{reference}/take-over", :empty)
  check(field(taken, "drafter") != anns_id, "another clerk takes it over")
  check(taken.json().at("drafted").at("by").text() == anns_id, "it shows who started it")
  check(revise(flo, "95.00").json().at("revision").int() == 3, "the new drafter revises it")
  invoice = flo.get("/invoices?account={usual_account}&invoice=INV-1").json()
  check(invoice.at("pending").json() == "95.00", "it counts once toward its invoice")
  check(exec.stop(running, :term, 20s) is :exited(0), "it stops cleanly")
}
