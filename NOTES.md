# Notes

## What must always hold
1. A truthful bank that keeps within `BANK_SETTLE_TIME` never accepts a batch twice, whenever the
   service is stopped, and even across a restore.
2. No byte about a batch reaches the bank until the start of its transmission is on disk.
3. No call to the bank times out before `BANK_SETTLE_TIME` has passed.
4. A batch only moves forward: draft, approved, sealed, transmitted, acknowledged. The one way out
   is to be canceled. Who took each step, and when, never changes.
5. Only a draft's present drafter can revise it. Taking it over changes nothing about its title,
   payments, total or revision, or what counts toward an invoice.
6. Nobody approves a batch that they started or ever took over, even if they never revised it.
7. What is paid is what was approved, including each invoice number: an approval is of the revision
   that the approver read, and a batch's contents never change once it has left draft.
8. A batch's total is exactly the sum of its payments.
9. A sealed batch has exactly one job, or else a problem that needs an operator.
10. A batch is `transmitted` only on the bank's word, and `acknowledged` only by the bank's call. An
    acknowledgment with an unknown reference or the wrong total is refused, and changes nothing.
11. Outside a restore, a canceled batch never changes and is never sent again, and a truthful bank
    that keeps within `BANK_SETTLE_TIME` never has or gets it.
12. An unsent batch that has ever had `total_differs` can't be canceled, even after a retry.
13. An invoice's payments, in all batches that aren't canceled, give one total and never add up to
    more than it. A draft or a revision is refused for a clash only if it would break this.

## Other rules

### Drafts
- Amounts are in one currency, are over zero, and have at most two places. A draft whose total would
  be over 92,233,720,368,547,758.07 gets 400 `total_too_large`.
- A title, a payee, a memo or a cancel's reason is one line of at most 140 printable characters, and
  only a memo may be blank. An invisible character, such as a soft hyphen, gets 400 unless it's a
  space, a joiner or a variation selector.
- An account is 1 to 34 capital letters and digits, and its check digits aren't tested.
- Any clerk may take over any draft, any number of times, and its drafter needn't agree. It keeps
  its reference and its place in lists. A take-over gets 403 `not_your_duty`, 404
  `unknown_reference` or 409 `wrong_status`, tested in that order. One of a draft that's already
  yours gets 200, and changes nothing.
- A batch's `drafter` is the clerk who has it, or had it last, and `drafted` is who started it. The
  drafters in between aren't shown.
- An approval gets 403 `own_batch` under rule 6, and 409 `stale_revision` under rule 7. So a draft
  that every approver has had needs a new approver, or to be drafted again.
- An approval outlasts its approver's dismissal, so the batch can still be sealed.

### Invoices
- An `invoice` is 1 to 35 printable ASCII characters, with a letter or a digit. An `invoice_total`
  has an amount's rules, and gets 400 with no `invoice` or under the payment's amount. For either,
  null is the same as leaving it out. A batch's `without_invoice` counts its payments that name
  none.
- A payment counts toward its invoice from when it's drafted, until a revision drops it or its batch
  is canceled. It's `paid` once its batch is transmitted, and until then `pending`, even if refused.
- A lookup gives each payment that counts as `{reference, status, payment, amount}`, or 404
  `unknown_invoice` if none does.
- `invoice_clash` comes after every other refusal. It has `clash_count`, the number of invoices that
  clash, and the first 100 as `clashes`. Each is `{payment, problem, batches}`: the position from 1
  of the request's first payment for it, `other_total` or else `overpaid`, and the other batches
  that count toward it, oldest first.
- A payment that comes back from the supplier's bank still counts. What's owed after that, or after
  a wrong total has reached the bank, can be paid only with no invoice or under another number.
- A draft or a revision reads every batch that shares an invoice with it, while other writes wait.
  That takes about a second if they have two million payments between them.

### The bank
- The bank's protocol is our own, and is all in src/bank.stet. A send has the batch's reference as
  its `idempotency-key`, but the bank needn't drop repeats.
- The service asks the bank before every send, and never sends while the bank has that reference,
  whatever its total. Before a resend it also waits `BANK_SETTLE_TIME`, and asks again. The waits
  between failed tries grow to ten minutes.
- Whatever hasn't left the machine when a send is cut off is dropped, even if the service is killed.
- A retry by hand skips neither the question nor a wait for `BANK_SETTLE_TIME`. It gets 409 unless
  the batch is `sealed`. If a try is under way, the next begins as soon as that fails, unless it
  ends in `refused` or `total_differs`.
- Each call, with its upload, may take `BANK_SETTLE_TIME`, or 20 seconds if that's longer, and then
  ends as `no_answer`. A TLS handshake gets 25 seconds, after which the call connects again. So a
  bank whose every handshake takes longer is never reached.
- Calls go in the order that they're ready, eight at a time, even while the bank is failing. So a
  new batch waits behind other batches' calls, but not behind their wait for `BANK_SETTLE_TIME`.
  With over 200 waiting there's less room for the rest, and with 208 there's none until one ends.
  A batch that's canceled or acknowledged as it waits still counts until that wait ends.
- An acknowledgment gets 404 `unknown_reference`, 409 `canceled`, 409 `not_sent` or 409
  `wrong_total`, tested in that order. A repeat of a right one gets 200, and changes nothing.
- The bank may acknowledge a batch that it refused. Its later word wins, and the batch is never sent
  again.

### Cancels
- A cancel by someone with no duty gets 403 `not_your_duty`, whatever the batch. Otherwise a
  transmitted, acknowledged or canceled batch gets 409 `wrong_status`. A sealed one that isn't
  `refused` gets 409 `may_be_at_bank` if it has been sent, or under rule 12. For any other sealed
  one, anyone but an operator gets 403 `not_your_duty`.
- A canceled batch keeps its contents, signatures and transmission, and can still be read and
  downloaded. Revising, taking over, approving, sealing or retrying it gets 409 `wrong_status`.
- If the bank acknowledges a canceled batch, or a try that's under way finds that the bank has it,
  the log says that it needs an operator.

### People
- Someone may have several duties, or none. Everyone who is signed in, but for the bank, may read
  every batch. An admin has no duties, and can't be given any.
- An admin gets 403 for dismissing themselves or a later admin, so the latest always remains. Those
  who were saved before admins could be dismissed count as added together.
- Setting a password gets 404 for an unknown id, an admin or a dismissed person. Anyone else keeps
  their id and duties.
- A person's sessions and keys end when their password is changed or set, or they're dismissed.
  Outside a restore, a dismissal is final.

### Lists and the sheet
- Lists are oldest first, 50 to a page unless `limit` says 1 to 200. A `next` keeps its place after
  a restart, and whatever becomes of its page's batches. An empty `from` gives the first page.
- `GET /batches` gets 400, naming the parameter in `field`, for an unknown one, a `limit` out of
  range, or a `from` that's no batch's reference.
- Showing or downloading an unknown batch gets 404 `not_found`, where a step gets
  `unknown_reference`.
- The sheet puts a ' before a cell that a spreadsheet would run or alter, such as `=1+1`, `0012`,
  `March 2027` or an amount of over 15 digits. It knows the months only in English. `invoice` and
  `invoice_total` are empty for a payment with no invoice.
