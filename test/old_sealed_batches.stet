// Opens data that was saved by the last release in which only a refusal let a sealed batch be
// canceled. It has two that were never sent. The zeros that pad those files were trimmed.
import exec
import web
import ./service { bank_port, check, log_in, service_url, start, unpack_data, url_at }

const saved_files = embed "data_with_sealed_batches/"
const sealed_in_outage = "06648175bd9730fd10f9948f732f7bd5"
const with_other_total = "06648175bd9f002404161edfa2ca0c41"

fn cancel(operator: web.Client, reference: Str) -> u16? {
  request = web.Request { method: "POST", body: :json(`{"reason":"Wrong month"}`) }
  operator.send("/batches/{reference}/cancel", request).status()
}

fn main() {
  unpack_data(saved_files)
  running = start(url_at(bank_port()))  // The bank is down.
  cy = log_in(service_url(), "cy")

  check(cancel(cy, sealed_in_outage) == 200, "the one that the bank never had is canceled")
  check(cancel(cy, with_other_total) == 409, "the one with total_differs isn't")
  _ = cy.post("/batches/{with_other_total}/retry", :empty)
  check(cancel(cy, with_other_total) == 409, "nor is it after a retry")
  check(exec.stop(running, :term, 20s) is :exited(0), "it stops cleanly")
}
