# Payment batches

An HTTP service that takes batches of supplier payments through draft, approved, sealed,
transmitted and acknowledged. A clerk drafts a batch, a second person approves it, and once a clerk
has sealed it the service sends it to the bank. The service may be stopped at any moment: it resumes
by asking the bank what it has. NOTES.md has the open questions and the finer rules.

## Running it

This builds the service and a fake bank, and starts both:

    stet build
    stet build fake_bank/main.stet -o tmp/fake_bank
    tmp/fake_bank &
    ADMIN_NAME=boss ADMIN_PASSWORD='a long password' \
      BANK_URL=http://127.0.0.1:8081 BANK_TOKEN=anything tmp/main &

| Setting | Meaning |
|-|-|
| `BANK_URL`, `BANK_TOKEN` | The bank's address, and the bearer token for it. Both are required |
| `BANK_SETTLE_TIME` | The longest that the bank may take to act on a request. `1m` by default |
| `ADMIN_NAME`, `ADMIN_PASSWORD` | An admin to add at the start |
| `HOST`, `PORT`, `HOSTS` | Where to listen (127.0.0.1:8080), and the host names to answer to |
| `DATA` | The folder for its data. `data` by default |

The fake bank listens at `BANK_PORT` (8081). `BANK_REPLY_DELAY=15s` leaves time to stop the service
in the middle of a send. It doesn't acknowledge by itself, so the last call here does that for it:

    post() { curl -s "127.0.0.1:8080$1" ${3:+-H "authorization: Bearer $3"} \
      -H 'content-type: application/json' -d "$2"; }
    get() { curl -s "127.0.0.1:8080$1" -H "authorization: Bearer $2"; }
    field() { python3 -c "import json, sys; print(json.load(sys.stdin)['$1'])"; }
    pw='"password": "a long password"'

    boss=$(post /login '{"name": "boss", '"$pw}" | field token)
    post /people '{"name": "ann", "duties": ["clerk"], '"$pw}" $boss
    post /people '{"name": "bo", "duties": ["approver", "operator"], '"$pw}" $boss
    ann=$(post /login '{"name": "ann", '"$pw}" | field token)
    bo=$(post /login '{"name": "bo", '"$pw}" | field token)
    bank=$(post /bank-keys '{"label": "the bank", '"$pw}" $boss | field key)

    ref=$(post /batches '{"title": "March", "payments": [{"payee": "Acme Ltd",
      "account": "GB29NWBK60161331926819", "amount": 1200.50, "memo": "Invoice 7"}]}' $ann |
      field reference)
    post /batches/$ref/approve '{"revision": 1}' $bo
    post /batches/$ref/seal '' $ann
    sleep 1
    get '/batches?status=transmitted' $bo
    get /batches/$ref/payments.csv $bo
    post /acknowledgments '{"reference": "'$ref'", "total": 1200.50}' $bank

## Routes

Send a login's token or an API key as a bearer token. A person's key works on the routes under
/batches. A write that repeats an `idempotency-key` header gets the first response again.

| Route | Who | What |
|-|-|-|
| `POST /batches` | clerk | Drafts `{title, payments: [{payee, account, amount, memo?}]}` |
| `PUT /batches/:reference` | its drafter | Replaces a draft's title and payments |
| `POST /batches/:reference/approve` | another approver | Approves the `{revision}` that they read |
| `POST /batches/:reference/seal` | clerk | Seals it, which starts its transmission |
| `POST /batches/:reference/retry` | operator | Has a sealed batch tried now |
| `GET /batches?status=&limit=&from=` | team | Lists batches. `from` is the last page's `next` |
| `GET /batches/:reference` | team | Shows a batch, with its payments and its transmission |
| `GET /batches/:reference/payments.csv` | team | Downloads its payments as a sheet |
| `POST /acknowledgments` | the bank's key | Acknowledges `{reference, total}` |
| `POST /login` | anyone | Takes `{name, password}`, and returns a `token` |
| `POST /logout`, `POST /password` | team | The second takes `{password, new_password}` |
| `GET`, `POST /keys`, `DELETE /keys/:id` | team | One's own keys. A new one takes `{label, password}` |
| `GET`, `POST /bank-keys`, `DELETE /bank-keys/:id` | admin | The same, for the bank's keys |
| `GET`, `POST /people` | admin | A new person is `{name, password, duties}` |
| `PUT /people/:id/duties`, `DELETE /people/:id` | admin | Sets `{duties}`, or dismisses them |
| `GET /healthz` | anyone | Says whether the service is ready |

A refusal is `{error, message}`. A batch has at most 10,000 payments. Every batch stays in memory,
and writes get 507 once three quarters of the memory is in use.

## What the bank has to do

- `POST /batches` takes `{reference, total, payments}`. A 2xx with `{reference, total}` means that
  it's accepted, and a 400, 413 or 422 that it's refused.
- `GET /batches/:reference` answers with `{reference, total}` if it has accepted that batch, and
  otherwise with 404 and `{"error": "unknown_reference"}`.

The service asks before every send. If it has sent the batch before, it also waits
`BANK_SETTLE_TIME` and asks again, in case the bank was still at work on it. The reference is sent
as an `idempotency-key` too, but the bank needn't drop repeats.

## What's proved, and what's tested

Proved, for every change that any route or job can make:
- A batch starts as a draft, never moves back, and is never removed. It skips no step, except that
  an early acknowledgment takes a sealed batch that has been sent through transmitted at once.
- It's drafted by a clerk's account, and approved by a different account that is an approver's.
- Its title, payments and total never change once it has left draft.
- Its total is the exact sum of its payments. Payments are refused as too large exactly when their
  sum wouldn't fit.
- The record of a transmission is never erased, and its count of sends never goes down.

Proved of single steps:
- A batch takes an acknowledgment exactly when the total is its own and it has been sent or is known
  to be at the bank. Otherwise it stays as it was.
- Only one function calls the bank. It does so only after the step that saves the start of the
  transmission has succeeded. It sends the saved contents, at most once in each try, after the step
  that counts the send, and only if the bank's latest answer was that it doesn't have the batch. If
  there was an earlier send, that answer came after the wait.

Only tested:
- That the bank never accepts a batch twice, and gets each sealed batch in the end. This is tried
  with SIGTERM, kills, power cuts, disk faults, lost replies and a late bank. It holds only if the
  bank answers truthfully and keeps within `BANK_SETTLE_TIME`.
- That the saves are on disk before the bank is called, and that the wait lasts its full time.
- Reading the bank's answers, writing its requests, and refusing an unknown reference.
- Signing in, keys, who may seal, retry and acknowledge, the lists and the sheet.

That only an admin changes a duty is checked at run time, on every change.
