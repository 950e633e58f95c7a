# Payment batches

This HTTP service lets a finance team pay its suppliers in batches. It makes sure that a second
person approves each batch, and then sends the batch to the bank. You can stop it at any moment,
even halfway through a send, and it resumes by asking the bank what it has.

| Status | How a batch gets there |
|-|-|
| `draft` | A clerk drafts up to 10,000 payments, and may revise them. |
| `approved` | An approver approves it. Its payments can no longer change. |
| `sealed` | A clerk seals it, which tells the service to send it. |
| `transmitted` | The bank says that it has accepted the batch. |
| `acknowledged` | The bank calls back to confirm the batch's reference and total. |
| `canceled` | Someone stops it for good, before it's sent or after the bank has refused it. |

An operator looks after sealed batches that don't get through. An admin adds the people, and gives
them the duties of clerk, approver and operator. NOTES.md has the finer rules.

## From draft to acknowledgment

You need `stet`, `curl` and `python3`. Run these blocks in one Bash shell, from the project's
folder. First build and start the service and a fake bank, on ports 8080 and 8081. Both log to the
terminal.

```bash
stet build
stet build fake_bank/main.stet -o tmp/fake_bank
tmp/fake_bank & fake_bank=$!
DATA=$(mktemp -d) ADMIN_NAME=boss ADMIN_PASSWORD='a long password' \
  BANK_URL=http://127.0.0.1:8081 BANK_TOKEN=anything tmp/main & service=$!
curl -s --retry 10 --retry-connrefused -o /dev/null 127.0.0.1:8080/healthz
```

As the admin, add the clerk ann and the approver bo, and make a key for the bank. This prints each
new person, with their `id`.

```bash
post() { curl -s -w '\n' "127.0.0.1:8080$1" ${3:+-H "authorization: Bearer $3"} \
  -H 'content-type: application/json' -d "$2"; }
get() { curl -s -w '\n' "127.0.0.1:8080$1" -H "authorization: Bearer $2"; }
field() { python3 -c "import json, sys; print(json.load(sys.stdin)['$1'])"; }
pw='"password": "a long password"'

boss=$(post /login '{"name": "boss", '"$pw}" | field token)
post /people '{"name": "ann", "duties": ["clerk"], '"$pw}" $boss
post /people '{"name": "bo", "duties": ["approver"], '"$pw}" $boss
ann=$(post /login '{"name": "ann", '"$pw}" | field token)
bo=$(post /login '{"name": "bo", '"$pw}" | field token)
bank=$(post /bank-keys '{"label": "the bank", '"$pw}" $boss | field key)
```

Now ann drafts a batch, bo approves the revision that he has read, and ann seals it. The fake bank
doesn't acknowledge by itself, so you do that with its key. The last line stops both programs.

```bash
ref=$(post /batches '{"title": "March", "payments": [{"payee": "Acme Ltd",
  "account": "GB29NWBK60161331926819", "amount": 1200.50, "invoice": "INV-7"}]}' $ann |
  field reference)
get /batches/$ref/payments.csv $bo
post /batches/$ref/approve '{"revision": 1}' $bo | field status
post /batches/$ref/seal '' $ann | field status
sleep 2
get /batches/$ref $bo | field status
post /acknowledgments '{"reference": "'$ref'", "total": 1200.50}' $bank | field status
kill $service $fake_bank
```

Among the log's lines, you should see the batch's sheet and then each status:

```text
payee,account,amount,memo,invoice,invoice_total
Acme Ltd,GB29NWBK60161331926819,1200.50,,INV-7,1200.50

approved
sealed
transmitted
acknowledged
```

## Routes

Send a login's token or an API key as a bearer token. A person's key works only under /batches and
/invoices. A refusal is `{error, message}`.

| Route | Who | What it does |
|-|-|-|
| `POST /batches` | clerk | Drafts `{title, payments: [{payee, account, amount, memo?, invoice?, invoice_total?}]}` |
| `PUT /batches/:reference` | its drafter | Replaces a draft's title and payments |
| `POST /batches/:reference/take-over` | clerk | Makes the caller a draft's drafter, which bars them from ever approving it |
| `POST /batches/:reference/approve` | approver | Approves the `{revision}` that they read |
| `POST /batches/:reference/seal` | clerk | Seals an approved batch |
| `POST /batches/:reference/retry` | operator | Has a sealed batch tried now |
| `POST /batches/:reference/cancel` | any duty, or an operator once it's sealed | Cancels it, with a `{reason}` |
| `GET /batches?status=&limit=&from=` | team | Lists batches. `from` is the last page's `next` |
| `GET /batches/:reference` | team | Shows a batch, with its payments and its transmission |
| `GET /batches/:reference/payments.csv` | team | Downloads its payments as a sheet |
| `GET /invoices?account=&invoice=` | team | Shows an invoice's `{total, paid, pending, remaining, payments}` |
| `POST /acknowledgments` | the bank's key | Acknowledges `{reference, total}`, and ignores other fields |
| `POST /login` | anyone | Takes `{name, password}`, and returns a `token` |
| `POST /logout` | team | Ends that session alone |
| `POST /password` | team | Takes `{password, new_password}` |
| `GET`, `POST /keys`, `DELETE /keys/:id` | team | Manages one's own keys. A new one takes `{label, password}` |
| `GET`, `POST /bank-keys`, `DELETE /bank-keys/:id` | admin | Does the same for the bank's keys |
| `GET`, `POST /people` | admin | Lists everyone, with `is_admin`, or adds `{name, password, duties}` |
| `PUT /people/:id/duties`, `PUT /people/:id/password` | admin | Sets their `{duties}` or `{password}` |
| `DELETE /people/:id` | admin | Dismisses a person or an earlier admin |
| `GET /healthz` | anyone | Says whether the service is ready |

A write that repeats an `idempotency-key` header gets the first response again, except that adding a
person, setting their password or making a key gets 409 `already_done`. **An `idempotency-key` lasts
a day.** After that, a repeated draft makes a second batch.

### Invoices

Give each payment its supplier's `invoice` number. A draft or a revision then gets 409
`invoice_clash` if it would overpay that invoice, or give it a second total. Two payments are for
the same invoice if their accounts match, and their numbers do once case and everything but letters
and digits are ignored. So `INV-007` is `inv 007`, whoever the payee is.

A part payment has to give `invoice_total`, the whole invoice's sum. Otherwise it counts as the
whole invoice, and the rest is refused. That can't be corrected once the payment is at the bank.

## What's proved, and what's only tested

What's *proved* holds for every request and every piece of background work, as `stet prove` shows.
What's *tested* has held in the cases that `stet test --thorough --scripts` tries. The proofs trust
Stet's libraries for storage, queued work, sign-in, HTTP and JSON, and can't stop a restore from
undoing what was saved. Most of them are in src/batch_rules.stet, src/invoices.stet and
src/transmit.stet.

### A batch is never paid twice

**This is tested, not proved.** The tests stop the service, cut its power, restore backups, fail its
disk, stall the network and lose the bank's replies. The promise holds only on these terms:

- The bank answers truthfully.
- The bank acts on each request within `BANK_SETTLE_TIME`. A slower bank can pay twice, and the
  batch will show no problem.
- Only one copy of the service is running, and Stet's queue makes one attempt at a batch at a time.

The steps of each attempt are proved. The service records that it has begun before it calls the
bank. It sends at most once, and only if the bank's latest answer is that it doesn't have the batch.
If it has sent the batch before, that answer came after a wait for `BANK_SETTLE_TIME`. It's only
tested that the record is on disk by then, that the wait lasts its full time, and that the right
batches wait after a start.

### The other promises

**A second person approves every batch.** It's proved that the approver's account never started,
took over or revised the batch, and that only its present drafter can revise it. It's proved that
clerks draft, take over and seal, and that approvers approve. Signing in, keys, dismissals and
looking up someone's duties are only tested. That only an admin changes a duty is checked at each
save.

**The bank is sent what was approved.** It's proved that every edit raises the revision, that an
approval is of the revision that it names, and that the title and payments never change afterwards.
It's proved that a take-over changes none of them, and that the bank is sent the saved payments.
That the service saves what the clerk sent, and shows it faithfully to the approver, is only tested.

**The total is exact.** It's proved to be the sum of the payments, which are refused as too large
only if that sum wouldn't fit.

**The record stands.** It's proved that a batch starts as a draft, never moves back and is never
removed. It skips no step, except that the bank can acknowledge a batch that was sent but is still
`sealed`. It's proved that who took each step, and when, never changes. Showing that in lists and
replies is only tested.

**An invoice isn't overpaid.** It's proved that an invoice's payments, in all the saved batches that
aren't canceled, give one total and never exceed it, and that only a real clash is refused. Looking
up an invoice, and the details in a refusal, are only tested. **A supplier can still be paid twice**
by a payment with no invoice, to another account, under another number such as `INV-7` for
`INV-007`, or after a restore.

**Only the bank's word marks a batch as paid.** It's proved that `transmitted` takes the bank's
receipt, and `acknowledged` a call with the bank's key, each with the batch's own reference and
total. It's proved that a wrong acknowledgment is refused, and changes no batch.

**A canceled batch isn't paid.** This is tested, on the terms above, and doesn't hold across a
restore. It's proved that only an operator cancels a sealed batch, and only if its record says that
it's unsent or refused. It's proved that a canceled batch never changes again. That no batch is
wrongly marked as refused is only tested.

**A sealed batch reaches the bank in the end.** This is tested, on the same terms, as are retries
and the time limits on calls. It's proved that the service stops trying only if the bank has the
batch, it's canceled or it needs an operator, and that only an operator can clear that problem for a
retry. That it isn't sent meanwhile is only tested. That it's queued, and only once, is checked when
it's sealed or retried, so nothing vouches for a batch that an earlier release sealed.

**Large batches are quick.** It's tested that drafting, revising, taking over or canceling 10,000
payments takes under two seconds, with 200,000 invoices saved.

## Running it

| Setting | Meaning |
|-|-|
| `BANK_URL`, `BANK_TOKEN` | The bank's address and bearer token, which are both required |
| `BANK_SETTLE_TIME` | The longest that the bank, with any proxy, may take to act on a request: `1m` by default, and at least `1s` |
| `ADMIN_NAME`, `ADMIN_PASSWORD` | An admin to add at the start, unless that name has been used before |
| `HOST`, `PORT`, `HOSTS` | Where to listen (127.0.0.1:8080), and the host names to answer to |
| `DATA` | The folder for its data, `data` by default |
| `STET_MEMORY` | Its memory limit, such as `2G`, which is otherwise the container's or the machine's |

The service can't tell a restart from a restore. So after every start, the batches that were already
saved aren't sent until `BANK_SETTLE_TIME` has passed. Newer ones go at once.

### What the bank has to do

- `POST /batches` takes `{reference, total, payments: [{payee, account, amount, memo, invoice?}]}`.
  The bank accepts with a 2xx and `{reference, total}`, or refuses with 400, 413 or 422.
- `GET /batches/:reference` answers `{reference, total}` if the bank has accepted that batch, and
  otherwise 404 with `{"error": "unknown_reference"}`.

The fake bank does this at `BANK_PORT`. Give it `BANK_REPLY_DELAY=15s` to try stopping the service
in the middle of a send.

### When a batch stays sealed

Its `transmission.problem` says why. After `no_answer`, `unclear_answer` or `not_authorized`, the
service tries again by itself. It waits for an operator after `refused`, and after `total_differs`,
which means that the bank has that reference with another total. An operator can retry either, but
can cancel only the first. Cancel a refused batch before you draft a copy, or a retry of the old one
could pay its suppliers twice.

**A bank's reply that's slightly off leaves its batch `sealed`,** even if the bank has paid it. For
example, a total of 0.30000000000000004 for 0.30 is an `unclear_answer`, however often it's retried.

**With memory full, sealed batches can stall while `problem` still blames the bank.** Every batch
stays in memory, even a canceled one. Once three quarters of it is in use, any write can get 507,
including an acknowledgment, and large drafts can get 500 `unsure`. With 1 GB, that takes about 40
of the largest batches. A restart with more memory lets them go on.

### After a restore

To back up, stop the service and copy `DATA`. Do that before an upgrade too, since an earlier
release may not open newer data. To restore, stop the service and start it on the copy. That forgets
everything since the backup, so check and redo these:

1. **Cancel again** whatever was canceled since. Do that first, since a sealed batch is sent once
   `BANK_SETTLE_TIME` has passed.
2. **Dismiss and revoke again.** A restore brings back dismissed people and revoked keys, along with
   old passwords and duties. Newer people and keys, including the bank's, have to be added again.
3. **Compare every batch with the bank's records.** A paid batch can come back as unpaid, and could
   then be canceled, since a cancel doesn't ask the bank. Instead, take it through its remaining
   steps with the payments that the bank has, and the service will find it there. Then have the bank
   repeat any lost acknowledgments. The service compares only references and totals, so a batch with
   other payments and the same total would show as `transmitted` too.
4. **List the invoices that were paid since.** Later drafts and revisions are forgotten, so the
   service would let their invoices be paid again.

### Handing over to a new admin

An admin who has lost their password gets back in the same way.

1. Restart with an `ADMIN_NAME` that nobody has had here, and its `ADMIN_PASSWORD`.
2. As the new admin, dismiss the old one, and any account in `GET /people` that you don't know.
3. Make a new key for the bank, hand it over, and revoke the older ones, which work until you do.
4. Set new passwords for everyone. If the old admin knew `BANK_TOKEN`, replace that too.

### What an approval can't catch

- **A payee can hide text in variation selectors,** which are invisible characters that some names
  need. The approver won't see that text, but the bank gets it. Nor are look-alike letters told
  apart.
- **Admins are trusted.** One can sign in as anyone by setting their password, give one person two
  accounts, or use a bank key to acknowledge a batch that the bank refused.
