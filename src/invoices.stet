// What counts toward each invoice, and whether a draft would pay one beyond its total.
//
// Nothing is saved about an invoice but the payments that name it. An index finds their batches.
part invoice_proofs

import json { Json }
import ./batch { Batch }
import ./contents { Account, InvoiceNumber, Money, Payment }
import ./state { Batches }

// Two payments are for the same invoice if these are equal.
pub data Invoice is Ordered { account: Text, number: Text }

pub fn Invoice.named(account: Account, number: InvoiceNumber) -> Invoice {
  claim result.account == account
  claim result.number.bytes
    == number.bytes
      .filter(byte => byte is 'A'..='Z' | 'a'..='z' | '0'..='9')
      .map(byte => if byte is 'A'..='Z' { byte - 'A' + 'a' } else { byte })

  var kept = ""
  for byte in number.bytes {
    if byte.is_letter() or byte.is_digit() { kept.push(byte.lower_ascii()) }
  }

  Invoice { account, number: kept }
}

pub fn invoice_of(payment: Payment) -> Invoice? {
  claim (result is none) == (payment.invoice is none)
  claim if payment.invoice is some(number) { result == Invoice.named(payment.account, number) }

  Invoice.named(payment.account, try payment.invoice)
}

pub type Problem = other_total | overpaid
pub Problem is Json

// The rule, as claims state it. It's about every batch, and knows nothing of the index.
pub spec fn is_sound(rows: SpecMap<Text, Batch>) -> Bool {
  every reference: Text { has_no_problem(rows, reference) }
}

pub spec fn has_no_problem(rows: SpecMap<Text, Batch>, reference: Text) -> Bool {
  every payment in counted(rows.get(reference)) { problem_with(rows, payment) is none }
}

pub spec fn problem_with(rows: SpecMap<Text, Batch>, payment: Payment) -> Problem? {
  invoice = try invoice_of(payment)
  total = total_given(payment)
  if not all_batches_give(rows, invoice, total) { return :other_total }
  if cents_in_all(rows, invoice) > total.units { :overpaid } else { none }
}

// The payments of a batch that count, if there is such a batch.
pub spec fn counted(row: Batch?) -> [Payment] {
  if row is some(batch) and batch.status is not :canceled { batch.contents.payments } else { [] }
}

pub spec fn has_payment(payments: [Payment], invoice: Invoice) -> Bool {
  any payment in payments { invoice_of(payment) == invoice }
}

spec fn total_given(payment: Payment) -> Money { payment.invoice_total else payment.amount }

spec fn all_give(payments: [Payment], invoice: Invoice, total: Money) -> Bool {
  every payment in payments {
    if invoice_of(payment) == invoice { total_given(payment) == total }
  }
}

spec fn all_batches_give(rows: SpecMap<Text, Batch>, invoice: Invoice, total: Money) -> Bool {
  every reference: Text { all_give(counted(rows.get(reference)), invoice, total) }
}

spec fn cents_toward(payments: [Payment], invoice: Invoice) -> Int {
  payments.sum(payment => if invoice_of(payment) == invoice { payment.amount.units } else { 0 })
}

spec fn cents_in_all(rows: SpecMap<Text, Batch>, invoice: Invoice) -> Int {
  rows.entry_list().sum(entry => cents_toward(counted(entry.value), invoice))
}

// The rule holds of a new store, and of one that was saved before payments had invoices.
pub proof fn starts_sound(rows: SpecMap<Text, Batch>) {
  require every reference: Text {
    every payment in counted(rows.get(reference)) { payment.invoice is none }
  }

  claim is_sound(rows)
}

// The harm that the rule is for. Once a payment covers an invoice, no other batch pays toward it.
pub proof fn is_never_paid_twice(
  rows: SpecMap<Text, Batch>,
  reference: Text,
  other: Text,
  payment: Payment,
  invoice: Invoice,
) {
  require is_sound(rows), other != reference, counted(rows.get(reference)).has(payment)
  require invoice_of(payment) == invoice,
    payment.invoice_total is none or payment.invoice_total == payment.amount
  claim not has_payment(counted(rows.get(other)), invoice)

  cents_without(rows, reference, invoice)
  cents_without(rows.without(reference), other, invoice)
}

// Returns the references of the batches that count toward an invoice, oldest first.
pub fn batches_toward(batches: Batches, invoice: Invoice) -> List<Text> {
  claim every reference: Text {
    result.has(reference) == has_payment(counted(batches.row(reference)), invoice)
  }

  batches.all_with_key(it => it.invoice, invoice).keys()
}

// `payment` is the position, from 1, of the draft's first payment for the invoice.
pub data Clash { invoice: Invoice, payment: Int, problem: Problem }

// Returns each invoice that would be wrong if this draft were saved under this reference, in the
// order of their payments. It reads each batch that shares an invoice with the draft, once.
pub fn clashes(batches: Batches, reference: Str, draft: Batch) -> List<Clash> {
  require draft.status is not :canceled
  spec rows = batches.contents().with_entry(reference, draft)
  claim result.is_empty()
    == every payment in draft.contents.payments { problem_with(rows, payment) is none }
  claim every clash in result {
    draft.contents.payments.get(clash.payment - 1) is some(payment)
      and invoice_of(payment) == clash.invoice
      and problem_with(rows, payment) == clash.problem
  }

  tallies = tallies_with(batches, reference, draft)
  clashes_in(tallies)
}

// `total` is what the draft's first payment for the invoice gives. `cents` may not fit in a Money.
data Tally { first_payment: Int, total: Money, has_other_total: Bool = false, cents: i128 = 0 }

fn Tally.problem(self) -> Problem? {
  if @has_other_total { :other_total } else if @cents > @total.units { :overpaid } else { none }
}

fn clashes_in(tallies: Map<Invoice, Tally>) -> List<Clash> {
  claim result.is_empty() == every invoice: Invoice { tallies.get(invoice)?.problem() is none }
  claim every clash in result {
    tallies.get(clash.invoice) is some(tally)
      and clash.payment == tally.first_payment
      and tally.problem() == clash.problem
  }

  tallies.filter_map((invoice, tally) => {
    Clash { invoice, payment: tally.first_payment, problem: try tally.problem() }
  })
}

// Adds up each of the draft's invoices, over the draft and the other batches.
fn tallies_with(batches: Batches, reference: Str, draft: Batch) -> Map<Invoice, Tally> {
  require draft.status is not :canceled
  spec rows = batches.contents().with_entry(reference, draft)
  claim are_for(result, draft.contents.payments)
  claim are_complete(result, rows)

  payments = draft.contents.payments
  var tallies = blank_tallies(payments)
  spec (blank, saved) = (tallies, batches.contents())
  others = others_toward(batches, reference, tallies.keys())
  add_payments(edit tallies, payments)
  for done, other in others {
    invariant has_added(blank, tallies, payments + gathered(saved, others[..done]))

    spec (was, seen, next) = (tallies, gathered(saved, others[..done]), counted(saved.get(other)))
    _ = batches.read(other, batch => add_payments(edit tallies, batch.contents.payments))
    proof adds_in_turn(blank, was, tallies, payments + seen, next)

    // So the invariant holds of one more batch.
    prove gathered(saved, others[..done + 1]) == seen + next
  }

  prove every invoice: Invoice {
    if blank.has(invoice) {
      stands_for(payments + gathered(saved, others), rows, invoice)
    }
  } by {
    finds_all(saved, reference, draft, others, invoice)
  }

  tallies
}

fn blank_tallies(payments: [Payment]) -> Map<Invoice, Tally> {
  claim are_for(result, payments)
  claim every invoice: Invoice {
    if result.get(invoice) is some(tally) { tally.cents == 0 and not tally.has_other_total }
  }

  var tallies = Map<Invoice, Tally>()
  for at, payment in payments {
    if invoice_of(payment) is some(invoice) and payment.total_due() is some(total) {
      if not tallies.has(invoice) { tallies[invoice] = Tally { first_payment: at + 1, total } }
    }
  }

  tallies
}

// This passes over the payments whose invoice has no tally.
fn add_payments(edit tallies: Map<Invoice, Tally>, payments: [Payment]) {
  claim has_added(old tallies, tallies, payments)

  for at, payment in payments {
    invariant has_added(old tallies, tallies, payments[..at])

    invoice = invoice_of(payment) else continue
    edit tally = tallies.get(invoice) else continue
    if payment.total_due() != tally.total { tally.has_other_total = true }
    tally.cents += payment.amount.units
  }
}

// Returns the references of the batches, but for this one, that count toward any of the invoices.
fn others_toward(batches: Batches, reference: Str, invoices: [Invoice]) -> List<Text> {
  claim result.all_distinct(other => other)
  claim every other in result { other != reference and counted(batches.row(other)).size > 0 }
  claim every other: Text {
    every invoice in invoices {
      if other != reference and has_payment(counted(batches.row(other)), invoice) {
        result.has(other)
      }
    }
  }

  var others = Set<Text>()
  for done, invoice in invoices {
    invariant every other in others { counted(batches.row(other)).size > 0 }
    invariant every other: Text {
      every earlier in invoices[..done] {
        if has_payment(counted(batches.row(other)), earlier) { others.has(other) }
      }
    }

    others.extend(batches_toward(batches, invoice))
  }

  _ = others.swap_remove(reference)
  others.keys()
}
