import server/scenarios { Reply, anonymous, kill, start }
import ./contents { Amount }
import ./office { bank_caller, hire_team, march, refusal, send_approval, send_seal, with_server }

with scenarios

fn references(page: Reply) -> List<Text> {
  List.filled_by(page.int_at("batches.size"), i => page.text_at("batches.{i}.reference"))
}

test "batches are listed by status, oldest first, and outlast a crash" {
  with_server(() => {
    team = hire_team()
    (first, approved, second) = (team.drafted(), team.approved(), team.drafted())
    kill()
    start([])
    expect references(team.cy.get("/batches")) == [first, approved, second]
    expect references(team.cy.get("/batches?status=draft")) == [first, second]
    expect references(team.cy.get("/batches?status=approved")) == [approved]
    expect references(team.cy.get("/batches?status=acknowledged")).is_empty()
    expect team.cy.get("/batches?status=lost").status() == 400

    page = team.cy.get("/batches?status=draft&limit=1")
    last_page = team.cy.get("/batches?status=draft&limit=1&from={page.text_at("next")}")
    expect references(page) == [first] and references(last_page) == [second]
    expect last_page.json_at("next") == "null"
  })
}

fn is_refused_for(reply: Reply, parameter: Str) -> Bool {
  reply.status() == 400
    and reply.text_at("field") == parameter
    and reply.text_at("message").contains(parameter)
}

test "a mistyped list is refused, but a real `next` outlasts a restart and its batches' status" {
  with_server(() => {
    team = hire_team()
    (p, q, r) = (team.drafted(), team.drafted(), team.drafted())
    expect is_refused_for(team.cy.get("/batches?state=sealed"), "state")
    for from in ["nonsense", "%00", "%ff", "+", "0".repeat(9000)] {
      expect is_refused_for(team.cy.get("/batches?from={from}"), "from")
    }

    for query in ["from=", "", "&%6cimit=3&"] {
      expect references(team.cy.get("/batches?{query}")) == [p, q, r]
    }

    page = team.cy.get("/batches?status=draft&limit=2")
    expect references(page) == [p, q]
    for reference in [p, q] { expect send_approval(team.bo, reference).status() == 200 }
    start([])
    expect references(team.cy.get("/batches?status=draft&from={page.text_at("next")}")) == [r]
  })
}

test "a page has 50 batches, unless `limit` asks for 1 to 200" {
  with_server(() => {
    team = hire_team()
    all = List.filled_by(51, _ => team.drafted())
    page = team.ann.get("/batches")
    expect references(page) == all[..50] and page.text_at("next") == all[49]
    last_page = team.ann.get("/batches?from={page.text_at("next")}")
    expect references(last_page) == all[50..] and last_page.json_at("next") == "null"
    for limit in [51, 200] {
      whole = team.ann.get("/batches?limit={limit}")
      expect references(whole) == all and whole.json_at("next") == "null"
    }

    for limit in [0, 201] {
      expect is_refused_for(team.ann.get("/batches?limit={limit}"), "limit")
    }
  })
}

type Letter = u8 where 'a' <= it <= 'z'
type Slip = drops | cuts_short | adds(Letter) | changes_to(Letter)

fn mistyped(text: Str, slip: Slip, position: u8) -> Text {
  at = position % text.size
  match slip {
    :drops => text[..at] + text[at + 1..]
    :cuts_short => text[..max(at, 1)]
    :adds(letter) => "{text[..at]}{Char(letter)}{text[at..]}"
    :changes_to(letter) => "{text[..at]}{Char(letter)}{text[at + 1..]}"
  }
}

test "any slip in a parameter's name or in `next` is refused" (slip: Slip, at: u8) {
  with_server(() => {
    team = hire_team()
    (_, second) = (team.drafted(), team.drafted())
    path = each("/batches?", "/batches?status=draft&")
    next = team.cy.get("{path}limit=1").text_at("next")
    expect references(team.cy.get("{path}from={next}")) == [second]
    from = mistyped(next, slip, at)
    expect from == next or is_refused_for(team.cy.get("{path}from={from}"), "from")

    for name in ["status", "limit", "from"] {
      typed = mistyped(name, slip, at)
      for value in ["", "=", "=1"] {
        expect typed == name or is_refused_for(team.cy.get("{path}{typed}{value}"), typed)
      }
    }
  })
}

test "a batch is shown with its payments" {
  with_server(() => {
    team = hire_team()
    batch = team.bo.get("/batches/{team.drafted()}")
    expect batch.int_at("revision") == 1 and batch.int_at("payments.size") == 2
    expect batch.json_at("payments.0")
      == `{"payee":"Acme Ltd","account":"GB29NWBK60161331926819","amount":1200.50,"memo":"Invoice 7"}`
    expect team.bo.get("/batches/nothing").status() == 404
  })
}

test "an unknown batch is `not_found` to a read, and `unknown_reference` to a step" {
  with_server(() => {
    team = hire_team()
    for path in ["/batches/nothing", "/batches/nothing/payments.csv"] {
      expect refusal(team.ann.get(path)) == "404 not_found"
    }

    expect refusal(send_seal(team.ann, "nothing")) == "404 unknown_reference"
  })
}

data Row is csv.Csv {
  payee: Text,
  account: Text,
  amount: Text,
  memo: Text,
  invoice: Text = "",
  invoice_total: Text = "",
}

test "a sheet has each payment, and nothing that a spreadsheet would run or alter" {
  with_server(() => {
    team = hire_team()
    reference = team.ann.post("/batches", march.replace("Invoice 7", "=1+1")).text_at("reference")
    sheet = team.cy.get("/batches/{reference}/payments.csv")
    expect sheet.header("content-type") == sheets.content_type
    expect csv.decode<Row>(sheet.body, ',') == [
      Row {
        payee: "Acme Ltd",
        account: "GB29NWBK60161331926819",
        amount: "1200.50",
        memo: "'=1+1",
      },
      Row { payee: "Bolt, Nut & Co", account: "'00123456", amount: "50.25", memo: "" },
    ]
    expect team.cy.get("/batches/nothing/payments.csv").status() == 404
  })
}

test "a sheet keeps a spreadsheet from making a date of a text, or rounding an amount" {
  with_server(() => {
    team = hire_team()
    batch = march
      .replace("Invoice 7", "March 2027")
      .replace("00123456", "DEC2024")
      .replace("50.25", "12345678901234567.89")
    reference = team.ann.post("/batches", batch).text_at("reference")
    rows = csv.decode<Row>(team.cy.get("/batches/{reference}/payments.csv").body, ',')
    expect (rows[0].memo, rows[1].account, rows[1].amount)
      == ("'March 2027", "'DEC2024", "'12345678901234567.89")
  })
}

test "neither a stranger nor the bank reads a batch" {
  with_server(() => {
    reference = hire_team().drafted()
    for client in [anonymous(), bank_caller()] {
      for path in ["", "/{reference}", "/{reference}/payments.csv"] {
        expect client.get("/batches{path}").status() == 401
      }
    }
  })
}

// Returns the row that the sheet has for a payment.
fn row_for(payment: Payment) -> Row {
  var sheet = sheet_of([payment])
  rows = csv.decode<Row>(sheet.take_text(), ',') catch e { panic("{e}") }
  rows[0]
}

const usual = Payment { payee: "Acme", account: "GB1", amount: 1.00 }

table Month | title: Str {
  jan       | "January"
  feb       | "February"
  mar       | "March"
  apr       | "April"
  may       | "May"
  jun       | "June"
  jul       | "July"
  aug       | "August"
  sep       | "September"
  oct       | "October"
  nov       | "November"
  dec       | "December"
}

test "no text with a month or a time of day is left to become a date" (month: Month, n: u8) {
  name = each(month.title, month.name, month.title.first_bytes(4))
  text = each("{name} {n}", "{n} {name} 2027", "{n}-{name}", "{name} {n}, 2027 9:30 pm", "{n} AM")
  account = each("{name}{n}", "{n}{name}2027").upper_ascii()
  row = row_for(Payment { ..usual, payee: text, account, memo: text })
  expect row.payee == "'{text}" and row.memo == "'{text}" and row.account == "'{account}"
}

test "a text that a spreadsheet leaves alone isn't marked" {
  text = each("Invoice 7", "March", "Rent for March 2027", "Mayo 5 Ltd", "A1", "3M", "Café 12")
  row = row_for(Payment { ..usual, payee: text, memo: text })
  expect row.payee == text and row.memo == text
}

test "an amount is a number exactly when a spreadsheet can hold it" (amount: Amount) {
  digits = "{amount.units}".size
    - (if amount.units % 100 == 0 { 2 } else if amount.units % 10 == 0 { 1 } else { 0 })
  mark = if digits > 15 { "'" } else { "" }
  row = row_for(Payment { ..usual, amount, invoice: "K1" })
  expect row.amount == "{mark}{amount}" and row.invoice_total == "{mark}{amount}"
}

test "a sheet ends with each payment's invoice and its total, if it has one" {
  var sheet = sheet_of([usual, Payment { ..usual, invoice: "INV-007", invoice_total: 90.00 }])
  lines = sheet.take_text().lines().map(line => copy line)
  expect lines[0].ends_with("payee,account,amount,memo,invoice,invoice_total")
  expect lines[1..] == ["Acme,GB1,1.00,,,", "Acme,GB1,1.00,,INV-007,90.00"]
}

test "an invoice's number isn't left for a spreadsheet to run or alter" {
  invoice =
    each("0042", "=A1", "+1", "@A1", "-A1", "3-4", "1/2027", "1E5", "MAR-27", "7".repeat(16))
  expect row_for(Payment { ..usual, invoice }).invoice == "'{invoice}"
}
