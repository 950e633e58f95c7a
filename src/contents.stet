// What a batch pays, and the total of it.
import json { Json }
import server/store

pub const max_payments = 10_000

// The service pays in one currency, which is that of the account at the bank.
pub type Money = Decimal(2)
pub type Amount = Money where it > 0

// A line break or a change of direction could make a name look like another to an approver.
fn is_plain_line(text: Str) -> Bool {
  text.char_count() <= 140 and not text.chars.any(char => char.is_unsafe_to_print())
}

pub type Label = Text
  where is_plain_line(it) and not it.is_blank(), "takes 1 to 140 printable characters"

pub type Memo = Text where is_plain_line(it), "takes at most 140 printable characters"

// An IBAN, which is at most 34 characters long, or a national account number.
pub type Account = Text
  where 1 <= it.size <= 34 and it.bytes.all(byte => byte is 'A'..='Z' | '0'..='9'),
    "takes 1 to 34 capital letters and digits"

// A supplier's number for an invoice, as it was typed.
pub type InvoiceNumber = Text
  where it.size <= 35
      and it.bytes.all(byte => byte is ' '..='~')
      and it.bytes.any(byte => byte.is_letter() or byte.is_digit()),
    "takes 1 to 35 printable ASCII characters, with a letter or a digit"

// Only a part payment has to give `invoice_total`, so read that with `total_due`.
pub data Payment is Json {
  payee: Label,
  account: Account,
  amount: Amount,
  memo: Memo = "",
  invoice: InvoiceNumber? = none,
  invoice_total: Amount? = none,
}
  where if invoice_total is some(total) { invoice is not none and amount <= total },
    "can't have an invoice_total with no invoice, or under its amount"

// The whole sum of the invoice that this pays, if it names one.
pub fn Payment.total_due(self) -> Amount? {
  if @invoice is none { none } else { @invoice_total else @amount }
}

pub type Payments = List<Payment> where 1 <= it.size <= max_payments, "takes 1 to 10,000 payments"

pub type Contents {
  pub readonly title: Label,
  pub readonly payments: Payments,
  pub readonly total: Money,
  // How many of the payments name an invoice. It's kept so that a list needn't go through them.
  pub readonly with_invoice: Size = 0,
}
  // A claim's arithmetic is exact, so a total that had overflowed wouldn't satisfy this.
  claim @total.units == @payments.sum(payment => payment.amount.units)
  claim @with_invoice == @payments.count(payment => payment.invoice is not none)

pub Contents is store.Row
pub Contents is Equal

// Returns none if the payments add up to more than a Money can hold.
pub fn Contents.of(title: Label, payments: Payments) -> Contents? {
  claim (result is none) == (payments.sum(payment => payment.amount.units) > Int.max_value())
  claim if result is some(contents) { contents.title == title and contents.payments == payments }

  // An i128 has room for any number of Ints that a list can hold.
  cents = payments.sum(payment => i128(payment.amount.units))
  with_invoice = payments.count(payment => payment.invoice is not none)
  Contents { title, payments, total: Money.units(try Int.of(cents)), with_invoice }
}
