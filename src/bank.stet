// The calls that the service makes to the bank. README.md describes the bank's side of them.
import json { Json }
import web
import ./contents { Contents, Money, Payment }

// Why a call didn't settle anything. Unless it needs a person, another try may go better.
pub table Problem | needs_a_person: Bool {
  no_answer       | false
  unclear_answer  | false
  not_authorized  | false
  refused         | true
  total_differs   | true
}

pub Problem is Json

// A batch, as the bank is sent it.
pub data Order is Json { reference: Text, total: Money, payments: List<Payment> }

// The bank's word that it has accepted a batch.
pub data Receipt is Json { reference: Text, total: Money }

const call_timeout = 20s

pub type Bank { api: web.Client }

pub fn from_settings() -> Bank {
  api = web.from_env(url: "BANK_URL", bearer: "BANK_TOKEN")
  Bank { api: web.Client { ..api, timeout: call_timeout } }
}

// Returns whether the bank has accepted this batch. It fails unless the bank says so either way.
pub fn Bank.has_accepted(self, reference: Str, total: Money) -> Bool {
  question = web.Request { headers: [("cache-control", "no-cache")] }
  response = response_to(@api.send("/batches/{reference}", question))
  if says_unknown(response) { return false }
  check_receipt(response, Receipt { reference, total })
  true
}

// Sends the batch, once. If this fails, the bank may still have accepted it, or may yet.
pub fn Bank.submit(self, reference: Str, contents: Contents) {
  order = Order { reference, total: contents.total, payments: contents.payments }
  request = web.Request {
    method: "POST",
    headers: [("idempotency-key", reference)],
    body: :json(json.encode(order)),
    // The key helps at a bank that drops repeats. At any other, it mustn't make the client resend.
    effect: :once,
  }

  response = response_to(@api.send("/batches", request))
  if response.status is 400 | 413 | 422 { fail Problem.refused }
  check_receipt(response, Receipt { reference, total: contents.total })
}

fn response_to(take sent: web.SendResult) -> web.Response {
  :response(response) = take sent else fail Problem.no_answer
  response
}

fn body_as<T: Json + Owned>(response: web.Response) -> T? {
  json.try_decode<T>(try response.body.utf8())
}

data Complaint is Json { error: Text }

// A bare 404 could come from a proxy in front of the bank, which knows nothing about the batch.
fn says_unknown(response: web.Response) -> Bool {
  response.status == 404 and body_as<Complaint>(response)?.error == "unknown_reference"
}

fn check_receipt(response: web.Response, expected: Receipt) {
  if response.status is 401 | 403 { fail Problem.not_authorized }
  if not response.ok() { fail Problem.unclear_answer }
  receipt = body_as<Receipt>(response) else fail Problem.unclear_answer
  if receipt.reference != expected.reference { fail Problem.unclear_answer }
  if receipt.total != expected.total { fail Problem.total_differs }
}
