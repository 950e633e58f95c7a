// The routes that read batches and invoices. Everyone on the team may call them.
import csv
import error
import format
import json { Json }
import url
import server/http { Request, Response, SignedIn }
import server/sheets
import server/verbs { Verbs }
import ./batch { Status }
import ./contents { Account, InvoiceNumber, Money, Payment }
import ./invoices { Invoice, invoice_of }
import ./replies { Summary, summary }
import ./state { Batches, database }

pub fn add_routes(edit router: http.Router<Text>) {
  router.read("GET /batches", list)
  router.read("GET /batches/:reference", show)
  router.read("GET /batches/:reference/payments.csv", download)
  router.read("GET /invoices", look_up)
}

type PageSize = Int where 1 <= it <= 200
data Wanted is http.Query { status: Status?, from: Text?, limit: PageSize = 50 }

// `next` is the reference of the page's last batch. No batch is ever removed, so that keeps its
// place. The store's own cursor won't do, since a wrong one gives the first page.
data Page { batches: List<Summary>, next: Text? }
Page is Json { writes_null = true }

// Lists the oldest first.
fn list(_: SignedIn<Text>, request: Request, wanted: Wanted) -> Page {
  refuse_other_parameters(request, ["status", "from", "limit"])
  database.read(request, state => {
    if wanted.from is some(reference) and not state.batches.has(reference) {
      fail error.with_field(error.bad_request("marks no place in the list"), "from")
    }

    page = if wanted.status is some(status) {
      state.batches
        .all_with_key(it => it.status, status.name)
        .after(wanted.from)
        .page("", wanted.limit, (reference, batch) => summary(reference, batch))
    } else {
      state.batches.all()
        .after(wanted.from)
        .page("", wanted.limit, (reference, batch) => summary(reference, batch))
    }

    next = if page.next is none { none } else { page.items.last()?.reference }
    Page { batches: page.items, next }
  })
}

// The router ignores a parameter that the route doesn't read.
fn refuse_other_parameters(request: Request, names: [Str]) {
  query = request.target().cut('?').1 else return
  for parameter in url.parse_query(query) {
    if not names.has(parameter.name) {
      fail error.with_field(error.bad_request("isn't a parameter of this list"), parameter.name)
    }
  }
}

// The revision and the payments come in one response, so an approver knows which they've read.
data Detail is Json { summary: format.Flat<Summary>, payments: List<Payment> }

fn show(_: SignedIn<Text>, request: Request, reference: Str) -> Response {
  database.read(request, state => {
    batch = error.found(state.batches.get(reference))
    detail = Detail {
      summary: format.Flat(summary(reference, batch)),
      payments: batch.contents.payments.map(payment => {
        Payment { ..payment, invoice_total: payment.total_due() }
      }),
    }

    http.json_of(200, detail)
  })
}

fn download(_: SignedIn<Text>, request: Request, reference: Str) -> Response {
  database.read(request, state => {
    batch = error.found(state.batches.get(reference))
    sheets.download(
      "batch-{reference}-revision-{batch.revision}.csv",
      sheet_of(batch.contents.payments),
    )
  })
}

// The formats keep a spreadsheet from running a name as a formula, dropping an account's zeros,
// making a date of a memo or rounding an amount.
fn sheet_of(payments: [Payment]) -> csv.Writer {
  var sheet = csv.Writer.for_people(',')
  sheet.write_row(["payee", "account", "amount", "memo", "invoice", "invoice_total"])
  for payment in payments {
    Payment { payee, account, amount, memo, invoice, invoice_total: _ } = payment
    number = amount.text()
    total = payment.total_due()?.text() else ""
    formats = [
      format_for(payee),
      format_for(account),
      csv.ColumnFormat.of_exact_number(number),
      format_for(memo),
      format_for(invoice else ""),
      csv.ColumnFormat.of_exact_number(total),
    ]
    cells: List<Text> = [payee, account, number, memo, invoice else "", total]
    sheet.write_row_with_nulls(cells, nulls: [], kinds: formats)
  }

  sheet
}

// :words misses a date such as MAR12. :codes marks any cell with a digit, even "Invoice 7".
fn format_for(text: Str) -> csv.ColumnFormat {
  words = text.split_in(non_letters).filter(word => not word.is_empty())
  if not words.is_empty() and words.all(word => is_date_word(word.lower_ascii())) {
    :codes
  } else {
    :words
  }
}

const non_letters = ascii_set_where(byte => not byte.is_letter())

const months: [Str] = [
  "january", "february", "march", "april", "may", "june", "july", "august", "september", "october",
  "november", "december",
]

fn is_date_word(word: Str) -> Bool {
  word is "am" | "pm" or (word.size >= 3 and months.any(month => month.starts_with(word)))
}

data WantedInvoice is http.Query { account: Account, invoice: InvoiceNumber }

// `payment` is its position in the batch, from 1.
data Part is Json { reference: Text, status: Status, payment: Int, amount: Money }

data Statement is Json {
  total: Money,
  paid: Money,
  pending: Money,
  remaining: Money,
  payments: List<Part>,
}

fn look_up(_: SignedIn<Text>, request: Request, wanted: WantedInvoice) -> Statement {
  database.read(request, state => {
    statement_of(state.batches, Invoice.named(wanted.account, wanted.invoice))
      else fail error.new(404, "No payment counts toward that invoice.", code: "unknown_invoice")
  })
}

// The payments give one total and don't add up to more, so no sum here can overflow.
fn statement_of(batches: Batches, invoice: Invoice) -> Statement? {
  var payments = List<Part>(), given_total: Money? = none
  for reference in invoices.batches_toward(batches, invoice) {
    _ = batches.read(reference, batch => {
      for at, payment in batch.contents.payments {
        if invoice_of(payment) != invoice { continue }
        given_total = payment.total_due()
        payments.push(Part {
          reference,
          status: batch.status,
          payment: at + 1,
          amount: payment.amount,
        })
      }
    })
  }

  total = try given_total
  paid =
    payments.filter(part => part.status is :transmitted | :acknowledged).sum(part => part.amount)
  pending = payments.sum(part => part.amount) - paid
  Statement { total, paid, pending, remaining: total - paid - pending, payments }
}
