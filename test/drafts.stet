// The JSON of drafts, for the scenes in src/ and the scripts here. Amounts are texts, so that a
// test can send one that has to be refused.
import json

pub const usual_account = "GB29NWBK60161331926819"

// One payment, without the optional fields that aren't given. `of` is its invoice's total.
pub fn pay(
  amount: Str,
  invoice: Str? = none,
  of: Str? = none,
  to: Str = usual_account,
  payee: Str = "Acme",
  memo: Str? = none,
) -> Text {
  var fields = "\"payee\":{json.quote(payee)},\"account\":{json.quote(to)},\"amount\":{amount}"
  if memo is some(text) { fields.add(",\"memo\":{json.quote(text)}") }
  if invoice is some(number) { fields.add(",\"invoice\":{json.quote(number)}") }
  if of is some(total) { fields.add(",\"invoice_total\":{total}") }
  "\{{fields}\}"
}

pub fn batch_of(payments: [Text]) -> Text {
  `{"title":"May","payments":[` + payments.join(",") + "]}"
}

// A draft of one payment.
pub fn paying(amount: Str, invoice: Str? = none) -> Text { batch_of([pay(amount, invoice)]) }

pub fn large_batch(count: Int, payment: Text) -> Text { batch_of(List.filled(count, payment)) }
