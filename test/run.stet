// Runs the built service against the fake bank, over real sockets and files. It takes the largest
// batch there can be through every route, and kills the service while the bank has yet to reply.
import error
import exec
import json { Json }
import net
import settings
import system
import tasks
import web
import /fake_bank/server as fake_bank
import /src/bank { Receipt }
import /src/contents { max_payments }

const password = "a long password"

fn check(holds: Bool, what: Literal) {
  if not holds { panic("this isn't so: {what}") }
}

// Starts the service, and waits until it says that it's ready.
fn start(bank_url: Url) -> exec.Child {
  program = settings.program("PROGRAM") else panic("PROGRAM isn't set")
  options = exec.Start {
    output: :pipe,
    error: :inherit,
    overrides: exec.any_environment(),
    env: [exec.Variable { name: "BANK_URL", value: Str(bank_url) }],
    settings: [
      exec.EnvVar { name: "ADMIN_NAME", value: "boss" },
      exec.EnvVar { name: "ADMIN_PASSWORD", value: password },
      exec.EnvVar { name: "BANK_TOKEN", value: "token-for-the-bank" },
    ],
  }

  :started(service) = exec.start(program, options) else panic("the service didn't start")
  if Exec.stream(service, :output)?.next() is none { panic("the service didn't start") }
  service
}

fn client(url: Url, token: Text) -> web.Client {
  web.Client { site: web.site(url), auth: web.bearer_from_secret(token, url), timeout: 60s }
}

fn field(response: web.Response, name: Str) -> Text { response.json().at(name).text() }

fn log_in(url: Url, name: Str) -> web.Client {
  login = json.object().put("name", name).put("password", password).finish()
  client(url, field(web.Client { site: web.site(url) }.post("/login", :json(login)), "token"))
}

fn hire(url: Url, admin: web.Client, name: Str, duty: Text) -> web.Client {
  person = json.object().put("name", name).put("password", password).put("duties", [duty])
  _ = admin.post("/people", :json(person.finish()))
  log_in(url, name)
}

// Each text is as long as it may be, in the longest way that JSON can write a character.
fn largest_batch() -> Text {
  text = `\ud83d\ude00`.repeat(140)
  payment = "\{\"payee\":\"{text}\",\"account\":\"{"9".repeat(34)}\","
    + "\"amount\":9223372036854.77,\"memo\":\"{text}\"\}"
  "\{\"title\":\"{text}\",\"payments\":[{List.filled(max_payments, payment).join(",")}]\}"
}

fn wait_until(what: Literal, holds: fn() -> Bool fails error.Error | json.Error) {
  for _ in 0..600 {
    if holds() { return }
    _ = tasks.sleep(100ms)
  }

  check(false, what)
}

fn try_service(url: Url, bank_url: Url) {
  var service = start(bank_url)
  admin = log_in(url, "boss")
  (clerk, approver) = (hire(url, admin, "ann", "clerk"), hire(url, admin, "bo", "approver"))
  operator = hire(url, admin, "cy", "operator")
  wanted_key = json.object().put("label", "bank").put("password", password).finish()
  bank_caller = client(url, field(admin.post("/bank-keys", :json(wanted_key)), "key"))

  batch = largest_batch()
  reference = field(clerk.post("/batches", :json(batch)), "reference")
  _ = clerk.request("/batches/{reference}", web.Request { method: "PUT", body: :json(batch) })
  shown = approver.get("/batches/{reference}").json()
  check(shown.at("payments").items().count() == max_payments, "every payment is shown")
  sheet = operator.get("/batches/{reference}/payments.csv")
  check(sheet.text().lines().size == max_payments + 1, "the sheet has every payment")
  _ = approver.post("/batches/{reference}/approve", :json(`{"revision":2}`))
  _ = clerk.post("/batches/{reference}/seal", :empty)

  upstream = web.Client { site: web.site(bank_url) }
  wait_until(
    "the bank gets it",
    () => upstream.send("/batches/{reference}", web.Request {}).status() == 200,
  )
  _ = operator.post("/batches/{reference}/retry", :empty)
  _ = exec.stop(service, :kill, 0s)
  service = start(bank_url)
  wait_until(
    "it's transmitted",
    () => operator.get("/batches?status=transmitted").body.contains(reference),
  )

  entry = upstream.get_json<fake_bank.Entry>("/batches/{reference}")
  check(entry.times_accepted == 1, "the bank accepted it once")
  check(entry.payment_count == max_payments, "the bank has every payment")
  receipt = json.encode(Receipt { reference, total: 92_233_720_368_547_700.00 })
  check(
    field(bank_caller.post("/acknowledgments", :json(receipt)), "status") == "acknowledged",
    "it's acknowledged",
  )
  check(exec.stop(service, :term, 20s) is :exited(0), "it stops cleanly")
}

fn main() {
  url = settings.url("URL") else panic("URL isn't set")
  bank_port = net.Port.of((settings.port("PORT") else panic("PORT isn't set")).number() + 1)
    else panic("there's no port after PORT")

  bank_url = settings.parse_url(system.any_setting("http://127.0.0.1:{bank_port.number()}"))
    else panic("that's a URL")
  _ = tasks.race(
    () => try_service(url, bank_url) catch e { panic("{e}") },
    () => fake_bank.serve(bank_port, 15s) catch e { panic("{e}") },
  )
}
