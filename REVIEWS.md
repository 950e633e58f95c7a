# Reviews

## 2027-01-07, of d58bee3

I found one bug. No batch was paid twice or lost, and no invoice was overpaid, outside the limits
that NOTES.md names.

### What I tried
These ran the built service against a scripted bank.
- Odd amounts, names and queries, 60 awkward cells in the sheet, and the largest batches. I had no
  spreadsheet to open the sheet in.
- Strangers, the bank's key and the wrong duty, and repeats across sessions, keys and a restart.
- Six callers drafting, taking over, revising, approving, sealing, retrying, canceling and
  acknowledging 1,100 batches at once, through 27 stops, at a bank that refused and lost replies.
- Banks that answer early, slowly, with a redirect or with the wrong total, or live under a path.
- Data saved by f9d79c9 and 8db9c2f, with drafts and with refused and half-sent batches.
- Data files cut short, removed, linked or replaced while in use, a second process on the same
  data, a restore, and full memory.

### Bug: a bank that takes over 20 seconds leaves a batch sealed, with no way to cancel it
**Input.** Leave `BANK_SETTLE_TIME` at `1m`. Draft, approve and seal a batch that names its
invoices, with any one of these banks. Each follows README.md's protocol, and would be done in about
half of that minute.
1. It reads `POST /batches`, checks it for 25 s, and answers 422.
2. It reads requests at 1 Mbit/s, and accepts any that arrives whole. The batch has 10,000 payments
   with 140-letter payees and memos, which is 3.7 MB, or 30 s.
3. It answers `GET /batches/:reference` truthfully, after 25 s.

**Right answer.** With the first, the problem is `refused` after one send, and an operator can
cancel the batch. With the others, it's transmitted. README.md says that a 422 is a refusal, that
`BANK_SETTLE_TIME` is the longest that the bank may take, and that a truthful bank which keeps
within it gets each sealed batch in the end. Neither it nor NOTES.md gives a shorter limit.

**What it did.** It hung up on each such call after 20 s. After five and a half minutes, all three
batches were `sealed` with `no_answer`, and still being tried. The first two had been sent four
times, and the third never. An operator's cancel got 409 `may_be_at_bank`, and a new draft for one
of the invoices got 409 `invoice_clash`. So the suppliers aren't paid, and the batch can't be
corrected or split. The first bank with 15 s in place of 25 gave `refused`, and the cancel got 200.

### For the owner to decide
I saw each of these. They look deliberate, but could hurt someone. README.md and NOTES.md don't
mention the first three.
- **An `idempotency-key` lasts only a day.** In a test with simulated time, a repeated
  `POST /batches` got the first response after 23 hours, and made a second draft after 25. If its
  payments name no invoices, both can be paid.
- **With memory full, batches that are already sealed stall, and acknowledgments get 507.** I filled
  1 GB with 89 large batches while the bank was down, and restarted with it back. Two minutes later
  64 were still `sealed`, their tries running out of memory, while `problem` still blamed the bank.
  On the way there, large drafts got 500 `unsure`, where README.md says 507.
- **A mistyped `from` gives a list's first page,** with 200, so a script could count batches twice.
- **A sealed batch can't be stopped unless the bank answers 400, 413 or 422.** With 402, 403 or 409
  it's sent again and again, and would be paid whenever the bank relents. One with `total_differs`,
  or that has never been sent (`sends` is 0), can't be canceled either. Its invoices stay taken.
- **A batch doesn't show who wrote its payments.** di took over ann's draft and changed an account,
  and ann took it back. The batch then named only ann. di's part was in the log alone.
- **A take-over by mistake bars its taker from approving,** even with nothing changed. This is the
  open question in NOTES.md.
- **A restore can hide a wrong payment.** A paid batch came back as a draft. Revised to another
  account with the same total, it showed as `transmitted`, though the bank had only the old payment.
  A cancel was undone too, and an invoice that had been paid could be drafted again.
- **A bank that's slower than `BANK_SETTLE_TIME` pays twice,** and the batch shows no problem.
- **An invoice can be drafted again** as `INV-7` for `INV-007`, to another account, or with no
  number. The other way round, `2027/11/1` is refused as a clash with `2027/1/11`. So is the rest of
  an invoice whose first part left out `invoice_total`.
- **An admin can approve as anyone,** by setting their password. And an approval outlasts its
  approver's dismissal, so a batch that was approved just before can still be sealed.
- **A payee can carry text that the approver can't see,** written in variation selectors. It
  reaches the bank as it is.
