// The routes that read batches. Everyone on the team may call them.
import csv
import error
import format
import json { Json }
import server/http { Request, Response, SignedIn }
import server/sheets
import server/verbs { Verbs }
import ./batch { Status }
import ./contents { Payment }
import ./replies { Summary, summary }
import ./state { database }

pub fn add_routes(edit router: http.Router<Text>) {
  router.read("GET /batches", list)
  router.read("GET /batches/:reference", show)
  router.read("GET /batches/:reference/payments.csv", download)
}

type PageSize = Int where 1 <= it <= 200
data Wanted is http.Query { status: Status?, from: Text = "", limit: PageSize = 50 }

data Page { batches: List<Summary>, next: Text? }
Page is Json { writes_null = true }

// Lists the oldest first.
fn list(_: SignedIn<Text>, request: Request, wanted: Wanted) -> Page {
  database.read(request, state => {
    page = if wanted.status is some(status) {
      state.batches
        .all_with_key(it => it.status, status.name)
        .page(wanted.from, wanted.limit, (reference, batch) => summary(reference, batch))
    } else {
      state.batches.all()
        .page(wanted.from, wanted.limit, (reference, batch) => summary(reference, batch))
    }

    Page { batches: page.items, next: page.next }
  })
}

// The revision and the payments come in one response, so an approver knows which they've read.
data Detail is Json { summary: format.Flat<Summary>, payments: List<Payment> }

fn show(_: SignedIn<Text>, request: Request, reference: Str) -> Response {
  database.read(request, state => {
    batch = error.found(state.batches.get(reference))
    detail = Detail {
      summary: format.Flat(summary(reference, batch)),
      payments: batch.contents.payments,
    }

    http.json_of(200, detail)
  })
}

fn download(_: SignedIn<Text>, request: Request, reference: Str) -> Response {
  database.read(request, state => {
    batch = error.found(state.batches.get(reference))
    sheets.download(
      "batch-{reference}-revision-{batch.revision}.csv",
      sheet_of(batch.contents.payments),
    )
  })
}

// The formats keep a spreadsheet from running a name as a formula, or dropping an account's zeros.
fn sheet_of(payments: [Payment]) -> csv.Writer {
  var sheet = csv.Writer.for_people(',', [:words, :words, :general, :words])
  sheet.write_row(["payee", "account", "amount", "memo"])
  for payment in payments {
    sheet.write_row([payment.payee, payment.account, payment.amount.text(), payment.memo])
  }

  sheet
}
