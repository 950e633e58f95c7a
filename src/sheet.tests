import server/scenarios
import server/sheets
import ./contents { Amount }
import ./office { hire_team, march, with_server }

with scenarios

data Row is csv.Csv {
  payee: Text,
  account: Text,
  amount: Text,
  memo: Text,
  invoice: Text = "",
  invoice_total: Text = "",
}

test "a sheet has each payment, and nothing that a spreadsheet would run or alter" {
  with_server(() => {
    team = hire_team()
    reference = team.ann.post("/batches", march.replace("Invoice 7", "=1+1")).text_at("reference")
    sheet = team.cy.get("/batches/{reference}/payments.csv")
    expect sheet.header("content-type") == sheets.content_type
    expect csv.decode<Row>(sheet.body, ',') == [
      Row {
        payee: "Acme Ltd",
        account: "GB29NWBK60161331926819",
        amount: "1200.50",
        memo: "'=1+1",
      },
      Row { payee: "Bolt, Nut & Co", account: "'00123456", amount: "50.25", memo: "" },
    ]
    expect team.cy.get("/batches/nothing/payments.csv").status() == 404
  })
}

test "a sheet keeps a spreadsheet from making a date of a text, or rounding an amount" {
  with_server(() => {
    team = hire_team()
    batch = march
      .replace("Invoice 7", "March 2027")
      .replace("00123456", "DEC2024")
      .replace("50.25", "12345678901234567.89")
    reference = team.ann.post("/batches", batch).text_at("reference")
    rows = csv.decode<Row>(team.cy.get("/batches/{reference}/payments.csv").body, ',')
    expect (rows[0].memo, rows[1].account, rows[1].amount)
      == ("'March 2027", "'DEC2024", "'12345678901234567.89")
  })
}

// Returns the row that the sheet has for a payment.
fn row_for(payment: Payment) -> Row {
  var sheet = sheet_of([payment])
  rows = csv.decode<Row>(sheet.take_text(), ',') catch e { panic("{e}") }
  rows[0]
}

const usual = Payment { payee: "Acme", account: "GB1", amount: 1.00 }

table Month | title: Str {
  jan       | "January"
  feb       | "February"
  mar       | "March"
  apr       | "April"
  may       | "May"
  jun       | "June"
  jul       | "July"
  aug       | "August"
  sep       | "September"
  oct       | "October"
  nov       | "November"
  dec       | "December"
}

test "no text with a month or a time of day is left to become a date" (month: Month, n: u8) {
  name = each(month.title, month.name, month.title.first_bytes(4))
  text = each("{name} {n}", "{n} {name} 2027", "{n}-{name}", "{name} {n}, 2027 9:30 pm", "{n} AM")
  account = each("{name}{n}", "{n}{name}2027").upper_ascii()
  row = row_for(Payment { ..usual, payee: text, account, memo: text })
  expect row.payee == "'{text}" and row.memo == "'{text}" and row.account == "'{account}"
}

test "a text that a spreadsheet leaves alone isn't marked" {
  text = each("Invoice 7", "March", "Rent for March 2027", "Mayo 5 Ltd", "A1", "3M", "Café 12")
  row = row_for(Payment { ..usual, payee: text, memo: text })
  expect row.payee == text and row.memo == text
}

test "an amount is a number exactly when a spreadsheet can hold it" (amount: Amount) {
  digits = "{amount.units}".size
    - (if amount.units % 100 == 0 { 2 } else if amount.units % 10 == 0 { 1 } else { 0 })
  mark = if digits > 15 { "'" } else { "" }
  row = row_for(Payment { ..usual, amount, invoice: "K1" })
  expect row.amount == "{mark}{amount}" and row.invoice_total == "{mark}{amount}"
}

test "a sheet ends with each payment's invoice and its total, if it has one" {
  var sheet = sheet_of([usual, Payment { ..usual, invoice: "INV-007", invoice_total: 90.00 }])
  lines = sheet.take_text().lines().map(line => copy line)
  expect lines[0].ends_with("payee,account,amount,memo,invoice,invoice_total")
  expect lines[1..] == ["Acme,GB1,1.00,,,", "Acme,GB1,1.00,,INV-007,90.00"]
}

test "an invoice's number isn't left for a spreadsheet to run or alter" {
  invoice =
    each("0042", "=A1", "+1", "@A1", "-A1", "3-4", "1/2027", "1E5", "MAR-27", "7".repeat(16))
  expect row_for(Payment { ..usual, invoice }).invoice == "'{invoice}"
}
