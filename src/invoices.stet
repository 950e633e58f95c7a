// What counts toward each invoice, and whether a draft would pay one beyond its total.
//
// Nothing is saved about an invoice but the payments that name it. An index finds their batches.
import json { Json }
import ./contents { Account, Contents, InvoiceNumber, Money, Payment }
import ./state { Batches }

// Two payments are for the same invoice if these are equal.
pub data Invoice is Ordered { account: Text, number: Text }

pub fn Invoice.named(account: Account, number: InvoiceNumber) -> Invoice {
  var kept = ""
  for byte in number.bytes {
    if byte.is_letter() or byte.is_digit() { kept.push(byte.lower_ascii()) }
  }

  Invoice { account, number: kept }
}

pub fn invoice_of(payment: Payment) -> Invoice? {
  Invoice.named(payment.account, try payment.invoice)
}

// Returns the references of the batches that count toward an invoice, oldest first.
pub fn batches_toward(batches: Batches, invoice: Invoice) -> List<Text> {
  batches.all_with_key(it => it.invoice, invoice).keys()
}

pub type Problem = other_total | overpaid
pub Problem is Json

// `payment` is the position, from 1, of the draft's first payment for the invoice.
pub data Clash { invoice: Invoice, payment: Int, problem: Problem }

// Returns each invoice that would be wrong if the batch with this reference had these contents, in
// the order of their payments. It reads each batch that shares an invoice with them, once.
pub fn clashes(batches: Batches, reference: Str, contents: Contents) -> List<Clash> {
  var tallies = blank_tallies(contents.payments)
  add_payments(edit tallies, contents.payments)
  for other in batches_toward_any(batches, tallies.keys()) {
    if other != reference {
      _ = batches.read(other, batch => add_payments(edit tallies, batch.contents.payments))
    }
  }

  tallies.filter_map((invoice, tally) => {
    Clash { invoice, payment: tally.first_payment, problem: try tally.problem() }
  })
}

// `total` is what the draft's first payment for the invoice gives. `cents` may not fit in a Money.
data Tally { first_payment: Int, total: Money, has_other_total: Bool = false, cents: i128 = 0 }

fn Tally.problem(self) -> Problem? {
  if @has_other_total { :other_total } else if @cents > @total.units { :overpaid } else { none }
}

fn blank_tallies(payments: [Payment]) -> Map<Invoice, Tally> {
  var tallies = Map<Invoice, Tally>()
  for at, payment in payments {
    if invoice_of(payment) is some(invoice) and payment.total_due() is some(total) {
      if not tallies.has(invoice) { tallies[invoice] = Tally { first_payment: at + 1, total } }
    }
  }

  tallies
}

// This passes over the payments whose invoice has no tally.
fn add_payments(edit tallies: Map<Invoice, Tally>, payments: [Payment]) {
  for payment in payments {
    invoice = invoice_of(payment) else continue
    edit tally = tallies.get(invoice) else continue
    if payment.total_due() != tally.total { tally.has_other_total = true }
    tally.cents += payment.amount.units
  }
}

fn batches_toward_any(batches: Batches, invoices: [Invoice]) -> List<Text> {
  var references = Set<Text>()
  for invoice in invoices { references.extend(batches_toward(batches, invoice)) }
  references.keys()
}
