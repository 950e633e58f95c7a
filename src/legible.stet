// What a new draft's texts have to be, so that an approver can see all that the bank will be sent.
// These aren't rules of `Contents`, since a batch that's already saved may not meet them.
import unicode
import ./contents { Label, Payment, max_payments }

// A draft's title, or a cancel's reason.
pub type NewLabel = Label where is_legible(it), "can't be blank, or have an invisible character"

pub type NewPayment = Payment
  where is_legible(it.payee) and hides_nothing(it.memo),
    "can't have a blank payee, or an invisible character"

pub type NewPayments = List<NewPayment>
  where 1 <= it.size <= max_payments, "takes 1 to 10,000 payments"

fn is_legible(text: Str) -> Bool { hides_nothing(text) and text.chars.any(is_visible) }

fn hides_nothing(text: Str) -> Bool {
  text.chars.all(char => is_visible(char) or is_space(char) or shapes_its_neighbors(char))
}

const blank_braille_cell = '\u{2800}'

fn is_visible(char: Char) -> Bool {
  unicode.is_printable(char)
    and not unicode.is_default_ignorable(char)
    and char != ' '
    and char != blank_braille_cell
}

fn is_space(char: Char) -> Bool { unicode.category(char) is :space_separator }

// The joiners and the variation selectors, which Persian and Japanese names need, among others.
fn shapes_its_neighbors(char: Char) -> Bool {
  char is '\u{200c}' | '\u{200d}' | '\u{fe00}'..='\u{fe0f}' | '\u{e0100}'..='\u{e01ef}'
}
