// A batch's payments, as a CSV file that's safe to open in a spreadsheet.
import csv
import ./contents { Payment }

// The formats keep a spreadsheet from running a name as a formula, dropping an account's zeros,
// making a date of a memo or rounding an amount.
pub fn sheet_of(payments: [Payment]) -> csv.Writer {
  var sheet = csv.Writer.for_people(',')
  sheet.write_row(["payee", "account", "amount", "memo", "invoice", "invoice_total"])
  for payment in payments {
    Payment { payee, account, amount, memo, invoice, invoice_total: _ } = payment
    number = amount.text()
    total = payment.total_due()?.text() else ""
    formats = [
      format_for(payee),
      format_for(account),
      csv.ColumnFormat.of_exact_number(number),
      format_for(memo),
      format_for(invoice else ""),
      csv.ColumnFormat.of_exact_number(total),
    ]
    cells: List<Text> = [payee, account, number, memo, invoice else "", total]
    sheet.write_row_with_nulls(cells, nulls: [], kinds: formats)
  }

  sheet
}

// :words misses a date such as MAR12. :codes marks any cell with a digit, even "Invoice 7".
fn format_for(text: Str) -> csv.ColumnFormat {
  words = text.split_in(non_letters).filter(word => not word.is_empty())
  if not words.is_empty() and words.all(word => is_date_word(word.lower_ascii())) {
    :codes
  } else {
    :words
  }
}

const non_letters = ascii_set_where(byte => not byte.is_letter())

const months: [Str] = [
  "january", "february", "march", "april", "may", "june", "july", "august", "september", "october",
  "november", "december",
]

fn is_date_word(word: Str) -> Bool {
  word is "am" | "pm" or (word.size >= 3 and months.any(month => month.starts_with(word)))
}
