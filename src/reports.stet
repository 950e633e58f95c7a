// The routes that read batches and invoices. Everyone on the team may call them.
import error
import format
import json { Json }
import url
import server/http { Request, Response, SignedIn }
import server/sheets
import server/store
import server/verbs { Verbs }
import ./batch { Batch, Status }
import ./contents { Account, InvoiceNumber, Payment }
import ./invoices { Invoice }
import ./replies { Summary, summary }
import ./sheet { sheet_of }
import ./state { database }
import ./statement { Statement, statement_of }

pub fn add_routes(edit router: http.Router<Text>) {
  router.read("GET /batches", list)
  router.read("GET /batches/:reference", show)
  router.read("GET /batches/:reference/payments.csv", download)
  router.read("GET /invoices", look_up)
}

type PageSize = Int where 1 <= it <= 200
data Wanted is http.Query { status: Status?, from: Text?, limit: PageSize = 50 }

// `next` is the reference of the page's last batch. No batch is ever removed, so that keeps its
// place. The store's own cursor won't do, since a wrong one gives the first page.
data Page { batches: List<Summary>, next: Text? }
Page is Json { writes_null = true }

// Lists the oldest first.
fn list(_: SignedIn<Text>, request: Request, wanted: Wanted) -> Page {
  refuse_other_parameters(request, ["status", "from", "limit"])
  database.read(request, state => {
    if wanted.from is some(reference) and not state.batches.has(reference) {
      fail error.with_field(error.bad_request("marks no place in the list"), "from")
    }

    if wanted.status is some(status) {
      rows = state.batches.all_with_key(it => it.status, status.name)
      page_of(rows.after(wanted.from), wanted.limit)
    } else {
      page_of(state.batches.all().after(wanted.from), wanted.limit)
    }
  })
}

// This is generic because a walk through an index has a type of its own.
fn page_of<O: store.Order<Text, Batch, store.InMemory>>(
  take rows: store.Iter<Text, Batch, store.InMemory, O>,
  limit: PageSize,
) -> Page {
  page = rows.page("", limit, (reference, batch) => summary(reference, batch))
  next = if page.next is none { none } else { page.items.last()?.reference }
  Page { batches: page.items, next }
}

// The router ignores a parameter that the route doesn't read.
fn refuse_other_parameters(request: Request, names: [Str]) {
  query = request.target().cut('?').1 else return
  for parameter in url.parse_query(query) {
    if not names.has(parameter.name) {
      fail error.with_field(error.bad_request("isn't a parameter of this list"), parameter.name)
    }
  }
}

// The revision and the payments come in one response, so an approver knows which they've read.
data Detail is Json { summary: format.Flat<Summary>, payments: List<Payment> }

fn show(_: SignedIn<Text>, request: Request, reference: Str) -> Response {
  database.read(request, state => {
    batch = error.found(state.batches.get(reference))
    detail = Detail {
      summary: format.Flat(summary(reference, batch)),
      payments: batch.contents.payments.map(payment => {
        Payment { ..payment, invoice_total: payment.total_due() }
      }),
    }

    http.json_of(200, detail)
  })
}

fn download(_: SignedIn<Text>, request: Request, reference: Str) -> Response {
  database.read(request, state => {
    batch = error.found(state.batches.get(reference))
    sheets.download(
      "batch-{reference}-revision-{batch.revision}.csv",
      sheet_of(batch.contents.payments),
    )
  })
}

data WantedInvoice is http.Query { account: Account, invoice: InvoiceNumber }

fn look_up(_: SignedIn<Text>, request: Request, wanted: WantedInvoice) -> Statement {
  database.read(request, state => {
    statement_of(state.batches, Invoice.named(wanted.account, wanted.invoice))
      else fail error.new(404, "No payment counts toward that invoice.", code: "unknown_invoice")
  })
}
