# Payment batches

An HTTP service that takes batches of supplier payments through draft, approved, sealed,
transmitted and acknowledged. A clerk drafts a batch, a second person approves it, and once a clerk
has sealed it the service sends it to the bank. The service may be stopped at any moment: it resumes
by asking the bank what it has. A batch that isn't wanted can be canceled for good, until it's
sent or once the bank has refused it. A payment may name its invoice, which is then never paid
beyond its total. Any clerk may take over a colleague's draft. NOTES.md has the open questions and
the finer rules.

## Running it

This builds the service and a fake bank, and starts both:

    stet build
    stet build fake_bank/main.stet -o tmp/fake_bank
    tmp/fake_bank &
    ADMIN_NAME=boss ADMIN_PASSWORD='a long password' \
      BANK_URL=http://127.0.0.1:8081 BANK_TOKEN=anything tmp/main &

| Setting | Meaning |
|-|-|
| `BANK_URL`, `BANK_TOKEN` | The bank's address, and the bearer token for it. Both are required |
| `BANK_SETTLE_TIME` | The longest that the bank, with any proxy on the way, may take to act on a request. `1m` by default |
| `ADMIN_NAME`, `ADMIN_PASSWORD` | An admin to add at the start, unless that name has been used before |
| `HOST`, `PORT`, `HOSTS` | Where to listen (127.0.0.1:8080), and the host names to answer to |
| `DATA` | The folder for its data. `data` by default |

The fake bank listens at `BANK_PORT` (8081). `BANK_REPLY_DELAY=15s` leaves time to stop the service
in the middle of a send. It doesn't acknowledge by itself, so the last call here does that for it:

    post() { curl -s "127.0.0.1:8080$1" ${3:+-H "authorization: Bearer $3"} \
      -H 'content-type: application/json' -d "$2"; }
    get() { curl -s "127.0.0.1:8080$1" -H "authorization: Bearer $2"; }
    field() { python3 -c "import json, sys; print(json.load(sys.stdin)['$1'])"; }
    pw='"password": "a long password"'

    boss=$(post /login '{"name": "boss", '"$pw}" | field token)
    post /people '{"name": "ann", "duties": ["clerk"], '"$pw}" $boss
    post /people '{"name": "bo", "duties": ["approver", "operator"], '"$pw}" $boss
    ann=$(post /login '{"name": "ann", '"$pw}" | field token)
    bo=$(post /login '{"name": "bo", '"$pw}" | field token)
    bank=$(post /bank-keys '{"label": "the bank", '"$pw}" $boss | field key)

    ref=$(post /batches '{"title": "March", "payments": [{"payee": "Acme Ltd",
      "account": "GB29NWBK60161331926819", "amount": 1200.50, "invoice": "INV-7"}]}' $ann |
      field reference)
    post /batches/$ref/approve '{"revision": 1}' $bo
    post /batches/$ref/seal '' $ann
    sleep 1
    get '/batches?status=transmitted' $bo
    get /batches/$ref/payments.csv $bo
    get '/invoices?account=GB29NWBK60161331926819&invoice=inv7' $bo
    post /acknowledgments '{"reference": "'$ref'", "total": 1200.50}' $bank

**After every start, older batches wait for `BANK_SETTLE_TIME`.** The data may be a backup from
before a send that the bank is still working on. So a batch that was already saved, in any status,
isn't sent until that time has passed since the start, and the bank has then said that it doesn't
have it. One that's drafted since the start goes at once. Stop the service before you start another
on a copy of its data.

An earlier release may not open this one's data, so keep a backup if you may go back to it.

## Handing over to a new admin

1. Restart with a new `ADMIN_NAME`, which nobody has ever had here, and its `ADMIN_PASSWORD`.
2. As the new admin, find the old one in `GET /people`, and dismiss them with `DELETE /people/:id`.
   That ends their sessions, and they stay out even after a restart with their name.
3. Replace the bank's keys, which keep working, and which the old admin may have kept. Make one with
   `POST /bank-keys` and give it to the bank. Then revoke each older one in `GET /bank-keys`, with
   `DELETE /bank-keys/:id`.
4. Go through `GET /people`, and dismiss any account that you don't know. The old admin could set
   anyone's password, so set new ones. If they knew `BANK_TOKEN`, replace that too.

An admin who has lost their password gets back in the same way, under a new name.

## Routes

Send a login's token or an API key as a bearer token. A person's key works on the routes under
/batches and /invoices. A write that repeats an `idempotency-key` header gets the first response
again, except that adding a person, setting their password or making a key gets 409 `already_done`.

| Route | Who | What |
|-|-|-|
| `POST /batches` | clerk | Drafts `{title, payments: [{payee, account, amount, memo?, invoice?, invoice_total?}]}` |
| `PUT /batches/:reference` | its present drafter | Replaces a draft's title and payments |
| `POST /batches/:reference/take-over` | clerk | Makes the caller a draft's drafter |
| `POST /batches/:reference/approve` | an approver who was never its drafter | Approves the `{revision}` that they read |
| `POST /batches/:reference/seal` | clerk | Seals it, which starts its transmission |
| `POST /batches/:reference/retry` | operator | Has a sealed batch tried now |
| `POST /batches/:reference/cancel` | any duty | Cancels it, with a `{reason}`. A sealed one takes an operator |
| `GET /batches?status=&limit=&from=` | team | Lists batches. `from` is the last page's `next`. A wrong one, or any other parameter, gets 400 |
| `GET /batches/:reference` | team | Shows a batch, with its payments and its transmission |
| `GET /batches/:reference/payments.csv` | team | Downloads its payments as a sheet |
| `GET /invoices?account=&invoice=` | team | Says what's been paid of an invoice, and by which batches |
| `POST /acknowledgments` | the bank's key | Acknowledges `{reference, total}`, and ignores any other fields |
| `POST /login` | anyone | Takes `{name, password}`, and returns a `token` |
| `POST /logout`, `POST /password` | team | The second takes `{password, new_password}` |
| `GET`, `POST /keys`, `DELETE /keys/:id` | team | One's own keys. A new one takes `{label, password}` |
| `GET`, `POST /bank-keys`, `DELETE /bank-keys/:id` | admin | The same, for the bank's keys |
| `GET`, `POST /people` | admin | Lists everyone, with `is_admin`, or adds `{name, password, duties}` |
| `PUT /people/:id/duties`, `DELETE /people/:id` | admin | Sets `{duties}`, or dismisses a person or an earlier admin |
| `PUT /people/:id/password` | admin | Sets a person's `{password}`, and ends their sessions and keys |
| `GET /healthz` | anyone | Says whether the service is ready |

Cancel a refused batch before you draft a copy of it. Unless its payments name their invoices, the
service doesn't know that they're alike, and a retry of the old one would pay its suppliers twice.

A refusal is `{error, message}`. A batch has at most 10,000 payments. Every batch stays in memory,
and writes get 507 once three quarters of the memory is in use.

## Taking over a draft

Only a draft's drafter can revise it. If they're away or have left, another clerk takes it over, and
becomes its drafter in their place. The earlier one needn't agree, and may take it back. The draft
keeps its reference, title, payments, revision and place in lists. Every batch shows `drafter`, the
id of the clerk who has it or had it last, while `drafted` shows who started it, and when.

**Nobody who has been a batch's drafter can approve it,** even if they changed nothing, and someone
else has it now. So leave the take-over to a clerk who won't be needed as its approver.

## Invoices

A payment's `invoice` is the supplier's number for it. A part payment also gives `invoice_total`,
the whole invoice's sum, which is otherwise the payment's amount. Two payments are for the same
invoice if they have the same account, and their numbers match once case and everything but letters
and digits are ignored. So `INV-007` is `inv 007`. The payee doesn't matter.

**A first part payment must give `invoice_total`.** Without it, that payment counts as the whole
invoice, and the rest is refused. An invoice can't be corrected once one of its payments is at the
bank.

A draft or a revision gets 409 `invoice_clash` if an invoice's payments, in all batches that aren't
canceled, would give different totals (`other_total`) or add up to more than its total (`overpaid`).
The reply has `clash_count`, the number of such invoices, and `clashes`, the first 100. Each is
`{payment, problem, batches}`: the position from 1 of the request's first payment for that invoice,
and the other batches that count toward it, oldest first.

A lookup answers `{total, paid, pending, remaining, payments}`, or 404 `unknown_invoice` if no
payment counts. `paid` is what transmitted and acknowledged batches pay, and `pending` is the other
batches' share. Each payment is `{reference, status, payment, amount}`.

**A supplier can still be paid twice.** The check doesn't catch:
- A payment with no invoice, which includes all those from before this check. Each batch shows how
  many it has, as `without_invoice`.
- The same invoice paid to another account.
- The same invoice under another number, such as `INV-7` for `INV-007`.
- An invoice that was drafted after a backup, once that has been restored. NOTES.md has the other
  limits of a restore.

## What the bank has to do

- `POST /batches` takes `{reference, total, payments}`, where each payment is `{payee, account,
  amount, memo, invoice?}`. A 2xx with `{reference, total}` means that it's accepted, and a 400, 413
  or 422 that it's refused.
- `GET /batches/:reference` answers with `{reference, total}` if it has accepted that batch, and
  otherwise with 404 and `{"error": "unknown_reference"}`.

The service asks before every send. If it has sent the batch before, it also waits
`BANK_SETTLE_TIME` and asks again, in case the bank was still at work on it. The reference is sent
as an `idempotency-key` too, but the bank needn't drop repeats. Whatever hasn't left this machine
when a send is cut off is dropped, even if the service is killed.

Each call, with its upload, may take `BANK_SETTLE_TIME`, or 20 seconds if that's longer. It then
times out as `no_answer`. The bank gets at most eight calls at once, so calls that hang can delay
other batches. A batch that's waiting holds up no other, with up to 200 waiting.

## What's proved, and what's tested

Proved of a batch, for every change that any route or job can make (src/batch_rules.stet,
src/invoices.stet, and the claims of `Batch` and `Contents`):
- It starts as a draft, never moves back, and is never removed. It skips no step, except that an
  early acknowledgment takes a sealed batch that has been sent straight to acknowledged.
- It's drafted by a clerk's account, approved by an approver's, and sealed by a clerk's. The record
  of who took each of those steps, and when, never changes.
- The account that approves it has never been its drafter, and never changed its title or payments.
- Only its present drafter's account changes its title, payments or revision.
- Its first drafter is the account that started it. Only a draft is taken over, and only by a clerk,
  for themselves. It stays a draft with the same title, payments, total and revision, so it counts
  the same toward each invoice.
- Each change to its title or payments raises its revision. Once it has left draft, its title,
  payments and total never change, and that includes each invoice's number and total.
- Its total is the exact sum of its payments. Payments are refused as too large exactly when their
  sum wouldn't fit.
- An invoice's payments, in all batches that aren't canceled, give one total and never add up to
  more than it, with numbers matched as above. So once one payment covers an invoice, no other batch
  that isn't canceled has a payment for it.
- It's canceled only as a draft, when approved, when sealed with the problem `refused`, or when
  sealed with no sends and no record of `total_differs`. A retry doesn't erase that record. The
  account that cancels it has a duty, and is an operator's if it's sealed. The batch saves who
  canceled it and when, keeps everything else on record, and never changes again.
- The change that seals it, or clears the problem `refused` or `total_differs` for a retry, leaves
  it with a job, which is the queued work of taking it to the bank. This rests on a check at run
  time, that a job which was just added is in the queue.
- Only an operator clears either of those problems for a retry. That the batch isn't sent again
  until then is only tested.
- The record of its transmission is never erased, and its count of sends never goes down.
- It becomes `transmitted` only with the bank's acceptance of its own reference and total, which is
  saved with it. Only src/bank.stet can make an acceptance.
- It becomes `acknowledged` only in a change that's made with one of the bank's keys.
- The times shown for when it was sealed, transmitted and acknowledged are when the service took
  those steps, and never change.

Proved of single steps, where a try is one attempt by a job to take its batch to the bank:
- The step that takes a batch over succeeds exactly when it's a draft, and leaves the taker as its
  drafter. It changes nothing if it's refused, or if the draft is already theirs.
- The step that cancels a batch succeeds for an operator in each of the cases above.
- The route that approves does so only for the batch and the revision that the approver named.
- The check of a draft or a revision refuses it exactly when saving it would leave one of its
  invoices with two totals, or overpaid. Each clash that it finds is at a payment whose invoice
  would have that problem.
- The bank's answer counts as an acceptance exactly when it's a 2xx with the batch's reference and
  total. It counts as "the bank doesn't have it" exactly when the service asked about the batch, and
  got a 404 with `unknown_reference`.
- A try ends as `refused` only if the bank answered that try's send with a 400, a 413 or a 422.
  That no other batch is marked `refused`, which would let it be canceled, is only tested.
- Only a batch's job calls the bank, and only after saving that the transmission has begun.
- A try sends at most once, after saving its count of sends, and only if the bank's latest answer
  was that it doesn't have the batch. If there was an earlier send, that answer came after the wait
  for `BANK_SETTLE_TIME`. Otherwise the bank was asked after any wait that the service's start put
  on the batch. The HTTP client is told not to repeat or redirect a send.
- The bank is sent the saved reference, total and payments. Each payment has its invoice number as
  it was saved, and no `invoice_total`.
- A try ends the job only if the bank said that it has the batch, the batch was canceled or already
  past `sealed`, or there's a problem that needs an operator. Nothing else removes a job, and the
  queue is told never to give one up. A job is added only for a batch that has none.
- Only the bank's route acknowledges a batch, with the reference and the total from its request.
  That step succeeds exactly when a batch has both, isn't canceled, and has been sent or is known to
  be at the bank. It changes no other batch, and a refusal changes none.

Where these proofs stop:
- Looking up whether an account is a clerk, an approver or an operator is only tested. The rules
  and the routes share that lookup, so the proofs wouldn't notice a mistake in it.
- They take the libraries' word for the store, the queue, sign-in, HTTP and JSON.
- They don't show that a batch saved by an earlier release has its job.

Checked at run time, where a change that fails the check saves nothing:
- Only an admin changes a duty.
- A batch that changes has at most one job, so a second job could never count a send. One that's
  canceled after a send has none, so no try is under way.
- A job doesn't end while its batch is `sealed`, unless that needs an operator.

Only tested:
- That the bank never accepts a batch twice, and gets each sealed batch in the end. This is tried
  with SIGTERM, kills, power cuts, restores, disk faults, lost replies, a stalled network and a late
  bank. It holds only if the bank answers truthfully and keeps within `BANK_SETTLE_TIME`, and the
  queue runs each job, one try at a time.
- Which batches wait after a start, and for how long.
- That the bank never has or gets a batch that's canceled, on the same terms and outside a restore.
  Cancels are tried in the midst of lookups, sends, retries and stops.
- That the saves are on disk before the bank is called, and that the wait lasts its full time.
- That each call to the bank gets its full time, wherever the bank pauses, and then times out.
- That each connection to the bank drops what it hasn't delivered when the service is killed.
- That waiting batches hold up no other, and that the bank gets at most eight calls at once.
- That a try follows an operator's retry.
- That a job holds its own batch's reference, the addresses of the bank's calls, and which of the
  other problems a failed call counts as.
- That the routes save the payments that they're sent, accept what they should, and give the right
  refusals. src/lifecycle.tests compares them with a plain model, over generated steps and stops.
- That a draft which was taken over keeps its place in lists, that `drafter` is shown, and that data
  from before take-overs opens with each batch's starter as its drafter
  (test/old_draft_before_take_over.stet).
- Signing in, keys, setting a lost password, who may retry a batch that isn't stuck, and which texts
  a draft or a reason may have.
- That everyone who can sign in is listed, and that only a later admin dismisses an admin.
- Looking up an invoice, and the count, order, positions and batches in a refusal's `clashes`.
  src/invoice_model.tests compares them with a plain model, over generated steps and stops.
- That drafting, revising, taking over or canceling 10,000 payments takes under two seconds with
  200,000 invoices saved (test/many_invoices.stet).
- The lists, the sheet, and that an approver is shown the payments of the revision that they name.
