// What has been paid of an invoice, and what remains.
import json { Json }
import ./batch { Status }
import ./contents { Money }
import ./invoices { Invoice, invoice_of }
import ./state { Batches }

// `payment` is its position in the batch, from 1.
pub data Part is Json { reference: Text, status: Status, payment: Int, amount: Money }

pub data Statement is Json {
  total: Money,
  paid: Money,
  pending: Money,
  remaining: Money,
  payments: List<Part>,
}

// The payments give one total and don't add up to more, so no sum here can overflow.
pub fn statement_of(batches: Batches, invoice: Invoice) -> Statement? {
  var payments = List<Part>(), given_total: Money? = none
  for reference in invoices.batches_toward(batches, invoice) {
    _ = batches.read(reference, batch => {
      for at, payment in batch.contents.payments {
        if invoice_of(payment) != invoice { continue }
        given_total = payment.total_due()
        payments.push(Part {
          reference,
          status: batch.status,
          payment: at + 1,
          amount: payment.amount,
        })
      }
    })
  }

  total = try given_total
  paid =
    payments.filter(part => part.status is :transmitted | :acknowledged).sum(part => part.amount)
  pending = payments.sum(part => part.amount) - paid
  Statement { total, paid, pending, remaining: total - paid - pending, payments }
}
