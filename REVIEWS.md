# Reviews

## 2027-01-07, of d58bee3

I found one bug. No batch was paid twice or lost, and no invoice was overpaid, outside the limits
that NOTES.md names.

### What I tried
These ran the built service against a scripted bank.
- Odd amounts, names and queries, 60 awkward cells in the sheet, and the largest batches. I had no
  spreadsheet to open the sheet in.
- Strangers, the bank's key and the wrong duty, and repeats across sessions, keys and a restart.
- Six callers drafting, taking over, revising, approving, sealing, retrying, canceling and
  acknowledging 1,100 batches at once, through 27 stops, at a bank that refused and lost replies.
- Banks that answer early, slowly, with a redirect or with the wrong total, or live under a path.
- Data saved by f9d79c9 and 8db9c2f, with drafts and with refused and half-sent batches.
- Data files cut short, removed, linked or replaced while in use, a second process on the same
  data, a restore, and full memory.

### Bug: a bank that takes over 20 seconds leaves a batch sealed, with no way to cancel it
**Input.** Leave `BANK_SETTLE_TIME` at `1m`. Draft, approve and seal a batch that names its
invoices, with any one of these banks. Each follows README.md's protocol, and would be done in about
half of that minute.
1. It reads `POST /batches`, checks it for 25 s, and answers 422.
2. It reads requests at 1 Mbit/s, and accepts any that arrives whole. The batch has 10,000 payments
   with 140-letter payees and memos, which is 3.7 MB, or 30 s.
3. It answers `GET /batches/:reference` truthfully, after 25 s.

**Right answer.** With the first, the problem is `refused` after one send, and an operator can
cancel the batch. With the others, it's transmitted. README.md says that a 422 is a refusal, that
`BANK_SETTLE_TIME` is the longest that the bank may take, and that a truthful bank which keeps
within it gets each sealed batch in the end. Neither it nor NOTES.md gives a shorter limit.

**What it did.** It hung up on each such call after 20 s. After five and a half minutes, all three
batches were `sealed` with `no_answer`, and still being tried. The first two had been sent four
times, and the third never. An operator's cancel got 409 `may_be_at_bank`, and a new draft for one
of the invoices got 409 `invoice_clash`. So the suppliers aren't paid, and the batch can't be
corrected or split. The first bank with 15 s in place of 25 gave `refused`, and the cancel got 200.

### For the owner to decide
I saw each of these. They look deliberate, but could hurt someone. README.md and NOTES.md don't
mention the first three.
- **An `idempotency-key` lasts only a day.** In a test with simulated time, a repeated
  `POST /batches` got the first response after 23 hours, and made a second draft after 25. If its
  payments name no invoices, both can be paid.
- **With memory full, batches that are already sealed stall, and acknowledgments get 507.** I filled
  1 GB with 89 large batches while the bank was down, and restarted with it back. Two minutes later
  64 were still `sealed`, their tries running out of memory, while `problem` still blamed the bank.
  On the way there, large drafts got 500 `unsure`, where README.md says 507.
- **A mistyped `from` gives a list's first page,** with 200, so a script could count batches twice.
- **A sealed batch can't be stopped unless the bank answers 400, 413 or 422.** With 402, 403 or 409
  it's sent again and again, and would be paid whenever the bank relents. One with `total_differs`,
  or that has never been sent (`sends` is 0), can't be canceled either. Its invoices stay taken.
- **A batch doesn't show who wrote its payments.** di took over ann's draft and changed an account,
  and ann took it back. The batch then named only ann. di's part was in the log alone.
- **A take-over by mistake bars its taker from approving,** even with nothing changed. This is the
  open question in NOTES.md.
- **A restore can hide a wrong payment.** A paid batch came back as a draft. Revised to another
  account with the same total, it showed as `transmitted`, though the bank had only the old payment.
  A cancel was undone too, and an invoice that had been paid could be drafted again.
- **A bank that's slower than `BANK_SETTLE_TIME` pays twice,** and the batch shows no problem.
- **An invoice can be drafted again** as `INV-7` for `INV-007`, to another account, or with no
  number. The other way round, `2027/11/1` is refused as a clash with `2027/1/11`. So is the rest of
  an invoice whose first part left out `invoice_total`.
- **An admin can approve as anyone,** by setting their password. And an approval outlasts its
  approver's dismissal, so a batch that was approved just before can still be sealed.
- **A payee can carry text that the approver can't see,** written in variation selectors. It
  reaches the bank as it is.

## 2027-01-07, of 99f3475

I found two more bugs, one of which pays a batch twice. The code is as it was for the review above,
so that one's bug is still open.

### What I tried
These ran the built service against a scripted bank.
- A bank on HTTPS, with stalled sends cut off by a kill, SIGTERM, SIGINT or the time limit.
- Replies that are chunked, cut short or have no length, odd receipts, and a 413 in mid-upload.
- A restore during a send, and after a dismissal. Each backup was a copy of the stopped service's
  `DATA`, since this toolchain leaves out Stet's own backups.
- Failing writes, a pause of 70 s and 40 kills in a row during sends, and a log that nobody reads.
- A dismissal, lost duty, revoked key, take-over or approval while a revision was being uploaded.
- Repeats on the routes for people and keys, revoking others' keys, odd settings, and README.md's
  example.
- 12,000 sealed batches through an outage and a kill, paging through them across a restart, and
  lists of 200 batches with 10,000 payments each.

### Bug: after a restore, a batch that the bank is still working on is paid twice
**Input.** Leave `BANK_SETTLE_TIME` at `1m`. The bank takes 15 s to accept a batch, answers lookups
truthfully, and doesn't drop repeats, all of which README.md allows.
1. While the bank answers 503, draft, approve and seal 100.00 for `INV-1`.
2. Stop the service, and back up `DATA`. Bring the bank back, and start the service.
3. A second after the bank has received the batch, kill the service.
4. Two seconds later, restore the backup and start the service.

**Right answer.** The bank accepts the batch once. That's SPEC.md's promise and NOTES.md's rule 1,
and this bank meets README.md's terms for it. NOTES.md lists what a restore breaks, such as rules 11
and 12, but not rule 1, and nothing says to wait before starting restored data.

**What it did.** It sent the batch again as it started, 3 s after the first send, and the bank paid
200.00. The batch showed `transmitted`, with `sends` 1 and no problem, and the invoice showed 100.00
paid. Both acknowledgments got 200, and the log said nothing of it.

It also paid twice from a backup in which the batch was `approved`, once that was sealed again. And
it did with `BANK_SETTLE_TIME=3m`, a bank that took 150 s behind a gateway's 504, and a restore two
minutes after the kill. It paid once with no restore, or with one made after the bank had finished.

### Bug, minor: some repeated writes get 409 in place of the first response
**Input.** As the admin, send `POST /people` twice, each time with `idempotency-key: hire-ed` and
`{"name": "ed", "password": "a long password", "duties": ["clerk"]}`.

**Right answer.** 201 with ed's id, both times. README.md says that a write which repeats its key
"gets the first response again", and names no exception.

**What it did.** The repeat got 409 `already_done`, with no id. So did repeats of
`PUT /people/:id/password`, `POST /keys` and `POST /bank-keys`. ed was added only once.

### For the owner to decide
I saw each of these. They look deliberate, but could hurt someone. Only the last is in NOTES.md.
- **A restore lets people back in.** An approver who was dismissed after the backup could log in
  again, and approved a batch. A revoked key of the bank's worked again too.
- **An acknowledgment with an extra field gets 400,** as with `paid_at`, and its batch stays
  `transmitted`. The bank's receipts may have extra fields.
- **A reply that's slightly off leaves a batch `sealed`,** and it's tried over and over.
  - On HTTPS, replies with no length that end without TLS's close_notify give `no_answer`. The batch
    is never sent, and can't be canceled. The same bank works on HTTP.
  - A receipt whose total is 0.30000000000000004 for 0.30 gives `unclear_answer`, though the batch
    is paid, and an acknowledgment of that total gets 400.
- **A few calls that hang hold up good batches.** With 24 batches whose lookups hung, a new batch
  waited 55 s, at a bank that answered for it at once.
