// The calls that the service makes to the bank. README.md describes the bank's side of them.
import json { Json }
import web
import server/store
import ./contents { Account, Amount, Contents, InvoiceNumber, Label, Memo, Money, Payment }

// Why a call didn't settle anything. Unless it needs a person, another try may go better.
pub table Problem | needs_a_person: Bool {
  no_answer       | false
  unclear_answer  | false
  not_authorized  | false
  refused         | true
  total_differs   | true
}

pub Problem is Json

// A batch, as the bank is sent it.
pub data Order is Json { reference: Text, total: Money, payments: List<Transfer> }

// A payment, as the bank is sent it. The invoice's total is only for our own check.
pub data Transfer is Json {
  payee: Label,
  account: Account,
  amount: Amount,
  memo: Memo,
  invoice: InvoiceNumber?,
}

fn transfers(contents: Contents) -> List<Transfer> {
  claim result.size == contents.payments.size
  claim every at, payment in contents.payments {
    result[at].payee == payment.payee
      and result[at].account == payment.account
      and result[at].amount == payment.amount
      and result[at].memo == payment.memo
      and result[at].invoice == payment.invoice
  }

  contents.payments.map(payment => {
    Payment { payee, account, amount, memo, invoice, invoice_total: _ } = payment
    Transfer { payee, account, amount, memo, invoice }
  })
}

// How the bank names a batch that it has accepted, in a response or an acknowledgment.
pub data Receipt is Json { reference: Text, total: Money }

// The bank's word that it has accepted a batch. Only this module can make one, and only from a
// response. Don't give it a format other than the store's, or any module could forge one.
pub type Acceptance { pub readonly reference: Text, pub readonly total: Money }

pub Acceptance is store.Row
pub Acceptance is Equal

const min_call_time = 20s

// The HTTP client stops an upload this long before its timeout.
const upload_margin = 250ms

pub type Bank { api: web.Client, call_timeout: Duration }

pub fn Bank.new(take api: web.Client, settle_time: Duration) -> Bank {
  call_timeout = max(settle_time, min_call_time) + upload_margin
  network = web.Network { connect_timeout: call_timeout }  // so that a handshake gets all it can
  Bank { api: web.Client { ..api, network }, call_timeout }
}

pub fn from_settings(settle_time: Duration) -> Bank {
  Bank.new(web.from_env(url: "BANK_URL", bearer: "BANK_TOKEN"), settle_time)
}

// Whether the latest call was answered with a receipt for this batch.
spec fn bank_confirmed(reference: Str, total: Money) -> Bool {
  last web.Client.send returned :response(response)
    and 200 <= response.status <= 299
    and response.body.utf8() is some(body)
    and json.try_decode<Receipt>(body) is some(receipt)
    and receipt.reference == reference
    and receipt.total == total
}

// Whether the latest call was answered with the bank's own word that it has no such batch.
spec fn bank_denied() -> Bool {
  last web.Client.send returned :response(response)
    and response.status == 404
    and response.body.utf8() is some(body)
    and json.try_decode<Complaint>(body)?.error == "unknown_reference"
}

// Whether the latest call was answered with a refusal.
spec fn bank_refused() -> Bool {
  last web.Client.send returned :response(response) and response.status is 400 | 413 | 422
}

// Returns none if the bank hasn't accepted this batch. It fails unless the bank says so either way.
pub fn Bank.look_up(self, reference: Str, total: Money) -> Acceptance? {
  claim (succeeds and result is not none) == bank_confirmed(reference, total)
  claim (succeeds and result is none) == bank_denied()
  claim if succeeds and result is some(word) {
    word.reference == reference and word.total == total and bank_confirmed(reference, total)
  }

  // A question is never refused. The one lasting problem that it finds is in a receipt.
  claim if fails Problem(problem) and problem.needs_a_person {
    problem is :total_differs and last web.Client.send returned :response(_)
  }

  claim before web.Client.send(_, _, request) { request.method == "GET" }

  question = web.Request { headers: [("cache-control", "no-cache")] }
  response = @call("/batches/{reference}", question)
  if says_unknown(response) { return none }
  acceptance_in(response, Receipt { reference, total })
}

// Sends the batch, once. If this fails, the bank may still have accepted it, or may yet.
pub fn Bank.submit(self, reference: Str, contents: Contents) -> Acceptance {
  claim succeeds == bank_confirmed(reference, contents.total)
  claim if succeeds {
    result.reference == reference
      and result.total == contents.total
      and bank_confirmed(reference, contents.total)
  }

  // A refusal lets the batch be canceled, so no other failure may pass for one.
  claim (fails Problem.refused) == bank_refused()

  // At most one request leaves, which the client neither repeats nor follows to another address.
  claim before web.Client.send(_, _, _) {
    every web.Client.send(_, _, _) returned earlier { earlier is :not_sent(_) }
  }

  claim before web.Client.send(_, _, sent) { sent.effect is :once and sent.max_redirects == 0 }

  // The request has this batch's reference, total and payments.
  claim before web.Client.send(_, _, sent) {
    sent.body is :json(body)
      and body
        == json.encode(Order { reference, total: contents.total, payments: transfers(contents) })
  }

  order = Order { reference, total: contents.total, payments: transfers(contents) }
  request = web.Request {
    method: "POST",
    headers: [("idempotency-key", reference)],
    body: :json(json.encode(order)),
    // The key helps at a bank that drops repeats. At any other, it mustn't make the client resend.
    effect: :once,
  }

  response = @call("/batches", request)
  if response.status is 400 | 413 | 422 { fail Problem.refused }
  acceptance_in(response, Receipt { reference, total: contents.total })
}

// The client gives up on a TLS handshake sooner than on the call. Nothing has been sent by then, so
// this connects again, for as long as the call has left.
fn Bank.call(self, path: Url, request: web.Request) -> web.Response {
  deadline = Clock.monotonic() + @call_timeout
  var time_left = @call_timeout
  loop {
    sent = @api.send(path, web.Request { ..request, timeout: time_left })
    if sent is :response(response) { return response }
    time_left = deadline - Clock.monotonic()
    if sent is not :not_sent(:timed_out) or time_left <= 0s { fail Problem.no_answer }
  }
}

fn body_as<T: Json + Owned>(response: web.Response) -> T? {
  json.try_decode<T>(try response.body.utf8())
}

data Complaint is Json { error: Text }

// A bare 404 could come from a proxy in front of the bank, which knows nothing about the batch.
fn says_unknown(response: web.Response) -> Bool {
  response.status == 404 and body_as<Complaint>(response)?.error == "unknown_reference"
}

fn acceptance_in(response: web.Response, expected: Receipt) -> Acceptance {
  if response.status is 401 | 403 { fail Problem.not_authorized }
  if not response.ok() { fail Problem.unclear_answer }
  receipt = body_as<Receipt>(response) else fail Problem.unclear_answer
  if receipt.reference != expected.reference { fail Problem.unclear_answer }
  if receipt.total != expected.total { fail Problem.total_differs }
  Acceptance { reference: receipt.reference, total: receipt.total }
}
