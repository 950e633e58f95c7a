// The terms and lemmas that the proofs in invoices.stet use. None of this runs.
part of invoices

// Whether there's a tally for just the invoices of these payments, which points at one of them.
spec fn are_for(tallies: Map<Invoice, Tally>, payments: [Payment]) -> Bool {
  every invoice: Invoice {
    match tallies.get(invoice) {
      none => not has_payment(payments, invoice)
      some(tally) => payments.get(tally.first_payment - 1) is some(first)
        and invoice_of(first) == invoice
        and tally.total == total_given(first)
    }
  }
}

// Whether the tallies have gained just what these payments add to them.
spec fn has_added(
  before: Map<Invoice, Tally>,
  after: Map<Invoice, Tally>,
  payments: [Payment],
) -> Bool {
  every invoice: Invoice {
    match (before.get(invoice), after.get(invoice)) {
      (none, none) => true
      (some(was), some(now)) => now.first_payment == was.first_payment
        and now.total == was.total
        and now.cents == was.cents + cents_toward(payments, invoice)
        and now.has_other_total
          == (was.has_other_total or not all_give(payments, invoice, was.total))
      else => false
    }
  }
}

proof fn adds_in_turn(
  a: Map<Invoice, Tally>,
  b: Map<Invoice, Tally>,
  c: Map<Invoice, Tally>,
  first: [Payment],
  second: [Payment],
) {
  require has_added(a, b, first), has_added(b, c, second)
  claim has_added(a, c, first + second)
}

spec fn gathered(rows: SpecMap<Text, Batch>, references: [Text]) -> [Payment] {
  references.flat_map(reference => counted(rows.get(reference)))
}

// Whether these payments come to the same, for this invoice, as those of all the batches.
spec fn stands_for(payments: [Payment], rows: SpecMap<Text, Batch>, invoice: Invoice) -> Bool {
  cents_toward(payments, invoice) == cents_in_all(rows, invoice) and every total: Money {
    all_give(payments, invoice, total) == all_batches_give(rows, invoice, total)
  }
}

proof fn cents_without(rows: SpecMap<Text, Batch>, reference: Text, invoice: Invoice) {
  claim cents_in_all(rows, invoice)
    == cents_in_all(rows.without(reference), invoice)
      + cents_toward(counted(rows.get(reference)), invoice)
}

// The batches that have no payment for an invoice can be left out of its sum.
proof fn gathers_all(rows: SpecMap<Text, Batch>, references: [Text], invoice: Invoice) {
  require references.all_distinct(it => it)
  require every reference: Text {
    if has_payment(counted(rows.get(reference)), invoice) { references.has(reference) }
  }

  claim cents_toward(gathered(rows, references), invoice) == cents_in_all(rows, invoice)
  decreases references.size

  if references.last() is some(last) {
    rest = references[..references.size - 1]
    gathers_all(rows.without(last), rest, invoice)
    cents_without(rows, last, invoice)  // This adds the last batch's share back.
    prove gathered(rows.without(last), rest) == gathered(rows, rest)
  }
}

// So a draft, with the other batches that the index finds, stands for them all.
proof fn finds_all(
  rows: SpecMap<Text, Batch>,
  reference: Text,
  draft: Batch,
  others: [Text],
  invoice: Invoice,
) {
  require others.all_distinct(it => it), not others.has(reference)
  require every other: Text {
    if other != reference and has_payment(counted(rows.get(other)), invoice) { others.has(other) }
  }

  claim stands_for(
    counted(draft) + gathered(rows, others),
    rows.with_entry(reference, draft),
    invoice,
  )

  after = rows.with_entry(reference, draft)
  gathers_all(after.without(reference), others, invoice)
  cents_without(after, reference, invoice)
  prove gathered(after.without(reference), others) == gathered(rows, others)
}

// Whether each tally has what all the batches pay toward its invoice.
spec fn are_complete(tallies: Map<Invoice, Tally>, rows: SpecMap<Text, Batch>) -> Bool {
  every invoice: Invoice {
    if tallies.get(invoice) is some(tally) {
      tally.cents == cents_in_all(rows, invoice)
        and tally.has_other_total == not all_batches_give(rows, invoice, tally.total)
    }
  }
}

// If no batch pays more toward an invoice than it did, nor do they all.
proof fn cents_at_most(
  before: SpecMap<Text, Batch>,
  after: SpecMap<Text, Batch>,
  invoice: Invoice,
) {
  require every reference: Text {
    cents_toward(counted(after.get(reference)), invoice)
      <= cents_toward(counted(before.get(reference)), invoice)
  }

  claim cents_in_all(after, invoice) <= cents_in_all(before, invoice)
  decreases after.size()

  if after.keys().first() is some(reference) {
    cents_at_most(before.without(reference), after.without(reference), invoice)
  }
}

proof fn stays_sound_for(
  before: SpecMap<Text, Batch>,
  after: SpecMap<Text, Batch>,
  reference: Text,
  payment: Payment,
) {
  require is_sound(before), counted(after.get(reference)).has(payment)
  require is_checked(before, after)

  claim problem_with(after, payment) is none

  invoice = invoice_of(payment) else return
  was_checked = any other: Text {
    has_no_problem(after, other) and has_payment(counted(after.get(other)), invoice)
  }

  // If no checked batch pays this invoice, the change can only have taken payments from it.
  if not was_checked {
    prove every other: Text {
      not has_payment(counted(after.get(other)), invoice)
        or counted(after.get(other)) == counted(before.get(other))
    }

    prove problem_with(before, payment) is none
    cents_at_most(before, after, invoice)
  }
}

// Whether each batch that a change gives new payments has no problem afterwards.
pub spec fn is_checked(before: SpecMap<Text, Batch>, after: SpecMap<Text, Batch>) -> Bool {
  every reference: Text {
    adds_nothing(before.get(reference), after.get(reference)) or has_no_problem(after, reference)
  }
}

spec fn adds_nothing(was: Batch?, now: Batch?) -> Bool {
  counted(now).size == 0 or counted(now) == counted(was)
}

// Such a change keeps the rule, however many batches it touches.
pub proof fn stays_sound(before: SpecMap<Text, Batch>, after: SpecMap<Text, Batch>) {
  claim if is_sound(before) and is_checked(before, after) { is_sound(after) }

  if not (is_sound(before) and is_checked(before, after)) { return }
  prove every reference: Text {
    every payment in counted(after.get(reference)) { problem_with(after, payment) is none }
  } by {
    stays_sound_for(before, after, reference, payment)
  }
}

// The rule doesn't depend on the order of the rows, so a saved draft is as `clashes` foresaw it.
pub proof fn is_as_foreseen(
  before: SpecMap<Text, Batch>,
  after: SpecMap<Text, Batch>,
  reference: Text,
  draft: Batch,
) {
  spec foreseen = before.with_entry(reference, draft)

  require has_no_problem(foreseen, reference)
  require every other: Text { identical(after.get(other), foreseen.get(other)) }

  claim is_checked(before, after)

  prove every invoice: Invoice {
    cents_in_all(after, invoice) <= cents_in_all(foreseen, invoice)
  } by {
    cents_at_most(foreseen, after, invoice)
  }
}
