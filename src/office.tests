// What the scenes share: a running server, its people, and a batch for them to work on.
import json
import server/scenarios {
  Reply, TestClient, anonymous, as_user, kill, peer_address, power_loss, send_sigterm, start,
}
import ./main

// This leaves BANK_SETTLE_TIME at its default of one minute.
pub fn with_server(scene: fn()) { with_settings([], scene) }

pub fn with_settle_time(time: Duration, scene: fn()) {
  with_settings(["BANK_SETTLE_TIME={time}"], scene)
}

pub fn with_settings(more: [Str], autostart: Bool = true, scene: fn()) {
  usual: [Str] = [
    "ADMIN_NAME=boss",
    "ADMIN_PASSWORD=boss password",
    "BANK_URL={peer_address("bank")}",
    "BANK_TOKEN=token-for-the-bank",
  ]

  scenarios.run(main.main, autostart, settings: usual + more, scene)
}

pub type Stop = sigterm | kill | power_loss

pub fn restart_after(stop: Stop) {
  match stop {
    :sigterm => send_sigterm()
    :kill => kill()
    :power_loss => power_loss()
  }

  start([])
}

// This adds an admin, unless the name has been used before.
pub fn restart_with_admin(name: Str) {
  start(["ADMIN_NAME={name}", "ADMIN_PASSWORD={name} password"])
}

pub fn send_login_with(name: Str, password: Str) -> Reply {
  anonymous().post("/login", json.object().put("name", name).put("password", password).finish())
}

pub fn send_login(name: Str) -> Reply { send_login_with(name, "{name} password") }

pub fn log_in(name: Str) -> TestClient { as_user(name).with_login(send_login(name)) }

pub fn admin() -> TestClient { log_in("boss") }

// Adds someone to the team, and returns their id.
pub fn add_person(name: Str, duties: [Text]) -> Text {
  person = json.object().put("name", name).put("password", "{name} password").put("duties", duties)
  admin().post("/people", person.finish()).text_at("id")
}

// Adds someone to the team, and logs them in.
pub fn hire(name: Str, duties: [Text]) -> TestClient {
  _ = add_person(name, duties)
  log_in(name)
}

pub fn send_password(client: TestClient, id: Str, password: Str = "a fresh password") -> Reply {
  client.put("/people/{id}/password", json.object().put("password", password).finish())
}

// Has someone make a key, and returns a client that signs in with it.
fn new_key(name: Str, path: Str) -> TestClient {
  wanted = json.object().put("label", "a script").put("password", "{name} password").finish()
  key = log_in(name).post(path, wanted).text_at("key")
  as_user("{name}-key").with_header("authorization", "Bearer {key}")
}

pub fn key_for(name: Str) -> TestClient { new_key(name, "/keys") }

pub fn bank_caller() -> TestClient { new_key("boss", "/bank-keys") }

// These add up to 1250.75.
pub const march = """
  \{"title":"March","payments":[
    \{"payee":"Acme Ltd","account":"GB29NWBK60161331926819","amount":1200.50,"memo":"Invoice 7"},
    \{"payee":"Bolt, Nut & Co","account":"00123456","amount":50.25}]}
  """

pub const for_invoice = """
  \{"title":"April","payments":[
    \{"payee":"Acme Ltd","account":"GB29NWBK60161331926819","amount":100.00,"invoice":"INV-1"}]}
  """

// Ann is a clerk, Bo an approver and Cy an operator. Each signs in with a key.
pub data Team { ann: TestClient, bo: TestClient, cy: TestClient }

pub fn hire_team() -> Team {
  _ = add_person("ann", ["clerk"])
  _ = add_person("bo", ["approver"])
  _ = add_person("cy", ["operator"])
  Team { ann: key_for("ann"), bo: key_for("bo"), cy: key_for("cy") }
}

pub fn send_take_over(clerk: TestClient, reference: Str) -> Reply {
  clerk.post("/batches/{reference}/take-over", "")
}

pub fn send_approval(approver: TestClient, reference: Str, revision: Int = 1) -> Reply {
  approver.post("/batches/{reference}/approve", json.object().put("revision", revision).finish())
}

pub fn send_seal(clerk: TestClient, reference: Str) -> Reply {
  clerk.post("/batches/{reference}/seal", "")
}

pub fn send_retry(operator: TestClient, reference: Str) -> Reply {
  operator.post("/batches/{reference}/retry", "")
}

pub fn send_cancel(client: TestClient, reference: Str, reason: Str = "Wrong month") -> Reply {
  client.post("/batches/{reference}/cancel", json.object().put("reason", reason).finish())
}

pub fn send_receipt(bank: TestClient, reference: Str, total: Str = "1250.75") -> Reply {
  bank.post("/acknowledgments", "\{\"reference\":\"{reference}\",\"total\":{total}\}")
}

// A refusal's status and code, as in "409 wrong_status".
pub fn refusal(reply: Reply) -> Text { "{reply.status()} {reply.text_at("error")}" }

// Each of these takes a batch as far as its name says, and returns the reference.
pub fn Team.drafted(self, batch: Str = march) -> Text {
  @ann.post("/batches", batch).text_at("reference")
}

pub fn Team.approved(self, batch: Str = march) -> Text {
  send_approval(@bo, @drafted(batch)).text_at("reference")
}

pub fn Team.sealed(self, batch: Str = march) -> Text {
  send_seal(@ann, @approved(batch)).text_at("reference")
}

pub fn Team.look_at(self, reference: Str) -> Reply { @cy.get("/batches/{reference}") }

pub fn Team.status_of(self, reference: Str) -> Text { @look_at(reference).text_at("status") }
