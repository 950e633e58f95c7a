# Notes

## What must always hold
1. A truthful bank that keeps within `BANK_SETTLE_TIME` never accepts a batch twice, whenever the
   service is stopped, and even across a restore.
2. No byte about a batch reaches the bank until the start of its transmission is on disk.
3. A batch only moves forward: draft, approved, sealed, transmitted, acknowledged. The one way out
   is to be canceled.
4. Nobody approves a batch that they drafted, which is one that they started or ever took over, even
   if they never revised it.
5. What is paid is what was approved, including each invoice number: an approval is of the revision
   that the approver read, and a batch's contents never change once it has left draft.
6. A batch's total is exactly the sum of its payments.
7. An acknowledgment with an unknown reference or the wrong total is refused, and changes nothing.
8. A batch is `transmitted` only on the bank's word, and `acknowledged` only by the bank's call.
9. A sealed batch has exactly one job, or else a problem that needs an operator.
10. Who took each step, and when, never changes.
11. A canceled batch is never sent again, and never changes.
12. Outside a restore, the bank never has or gets a canceled batch, given a truthful bank that keeps
    within `BANK_SETTLE_TIME`.
13. An invoice's payments, in all batches that aren't canceled, give one total and never add up to
    more than it.
14. A draft or a revision is refused for a clash only if it would break rule 13.
15. Only a draft's present drafter can revise it.
16. Taking over a draft changes nothing about its title, payments, total or revision, or what counts
    toward an invoice.
17. No call to the bank times out before `BANK_SETTLE_TIME` has passed.
18. An unsent batch that has ever had `total_differs` can't be canceled, even after a retry.

## Other rules
- Amounts are in one currency, are over zero, and have at most two places. A draft whose total would
  be over 92,233,720,368,547,758.07 gets 400 `total_too_large`.
- A title, a payee or a memo is one line of at most 140 printable characters, and only a memo may
  be blank. A draft or a revision gets 400 for an invisible character, such as a soft hyphen, unless
  it's a space, a joiner or a variation selector. Letters that look alike aren't told apart.
- An account is 1 to 34 capital letters and digits, and its check digits aren't tested.
- An `invoice` is 1 to 35 printable ASCII characters, with a letter or a digit. An `invoice_total`
  has an amount's rules, and gets 400 with no `invoice` or under the payment's amount. For either,
  null is the same as leaving it out.
- A payment counts toward its invoice from when it's drafted, until a revision drops it or its batch
  is canceled. So one in a refused batch counts, as `pending`.
- `invoice_clash` comes after every other refusal of a draft or a revision. An invoice that has both
  problems gets `other_total`. A revision isn't compared with the payments that it replaces, so it
  may change a total that no other batch gives.
- An invoice can't be corrected once one of its payments is at the bank. So a wrong total stands, as
  when a part payment leaves out `invoice_total`, and a payment that comes back from the supplier's
  bank still counts. The rest can then be paid only with no invoice, or under another number.
- Two payments or batches that look alike are both paid, unless they name the same invoice.
- An approved batch can't be edited, even before it's sealed. Cancel it, and draft another.
- An approval outlasts its approver's dismissal, so the batch can still be sealed.
- Each revision raises a draft's `revision`, and approving any other gets 409 `stale_revision`.
- Any clerk may take over any draft, any number of times, and its drafter needn't agree. A take-over
  gets 403 `not_your_duty`, 404 `unknown_reference` or 409 `wrong_status`, tested in that order. One
  of a draft that's already yours gets 200, and changes nothing.
- A batch's `drafter` is the clerk who has it, or had it last, and `drafted` is who started it. The
  drafters in between aren't shown, but their approval gets 403 `own_batch` too.
- A take-over by mistake can't be undone. If every approver has had the draft, it needs a new
  approver, or to be drafted again.
- Someone may have several duties, or none. Everyone who is signed in, but for the bank, may read
  every batch. An admin has no duties, and can't be given any.
- An admin gets 403 for dismissing themselves or a later admin, so the latest always remains. Those
  who were saved before admins could be dismissed count as added together.
- Setting a password gets 404 for an unknown id, an admin or a dismissed person. Anyone else keeps
  their id and duties.
- A person's sessions and keys end when their password is changed or set, or they're dismissed. A
  dismissal is final.
- The bank's keys last until an admin revokes them, even if the one who made them is dismissed.
- A batch stays `sealed` until the bank says that it has it, and `transmission.problem` says why the
  last try failed. After `no_answer`, `unclear_answer` or `not_authorized`, the service tries again
  by itself, with waits that grow to ten minutes. After `refused` or `total_differs`, it waits for
  an operator.
- A retry by hand doesn't skip the question to the bank, or the wait after a start or an earlier
  send. It gets 409 unless the batch is `sealed`. If a try is under way, the next begins as soon as
  that fails, unless it ends in `refused` or `total_differs`.
- Calls to the bank go in the order that they're ready, eight at a time, even while it's failing. So
  a new batch waits behind other batches' calls, but not behind their wait for `BANK_SETTLE_TIME`.
  With over 200 waiting there's less room for the rest, and with 208 there's none until one ends.
  A batch that's canceled or acknowledged as it waits still counts until that wait ends.
- The HTTP client allows a TLS handshake 25 seconds at most. A call then connects again within its
  own time, so a bank whose every handshake takes longer is never reached.
- A batch is never sent if the bank has its reference with another total (`total_differs`).
- A cancel by someone with no duty gets 403 `not_your_duty`, whatever the batch. Otherwise a
  transmitted, acknowledged or canceled batch gets 409 `wrong_status`. A sealed one that isn't
  `refused` gets 409 `may_be_at_bank` if it has been sent, or if rule 18 applies. For any
  other sealed one, anyone but an operator gets 403 `not_your_duty`. The reason has a title's rules.
- A canceled batch keeps its contents, signatures and transmission, and can still be read and
  downloaded. Revising, taking over, approving, sealing or retrying it gets 409 `wrong_status`.
- An acknowledgment gets 404 `unknown_reference`, 409 `canceled`, 409 `not_sent` or 409
  `wrong_total`, tested in that order. One of a canceled batch is logged as needing an operator. A
  repeat of a right one gets 200, and changes nothing.
- The bank may acknowledge a batch that it refused, unless that has been canceled. Its later word
  wins, and the batch is never sent again.
- Lists are oldest first, 50 to a page unless `limit` says otherwise, and at most 200.
- `GET /batches` gets 400, naming the parameter in `field`, for any but `status`, `limit` and
  `from`, and for a `from` that's no batch's reference. An empty `from` gives the first page. A
  `next` keeps its place after a restart, and whatever becomes of its page's batches.
- The sheet puts a ' before a cell that a spreadsheet would run or alter, such as `=1+1`, `0012`,
  `March 2027` or an amount of over 15 digits. It knows the months only in English. Its last
  columns are `invoice` and `invoice_total`, which are empty for a payment with no invoice.
- The bank's protocol is our own, since SPEC.md gives none. For another, change src/bank.stet.
- The bank has to act on a request within `BANK_SETTLE_TIME`. If it can be slower, raise that, or it
  may pay a batch twice, or pay one that was canceled.
- Admins are trusted. They can set anyone's password and sign in as them, or make two accounts for
  one person, who could then approve their own batch. With a bank key, they could also acknowledge a
  batch that the bank refused.
- After a restore from a backup, compare with the bank's records. The bank knows a batch only by its
  reference and total. If one that was paid comes back as a draft, and is revised to the same total,
  it counts as transmitted though the bank has the earlier payments. An acknowledgment gets
  `not_sent` until the batch has been sealed again.
- A cancel doesn't ask the bank, so rules 11 and 12 don't hold across a restore. It can bring a paid
  batch back as a draft, approved, sealed with no sends, or refused, which can then be canceled
  though the bank has it. If a try that's under way finds that out, it's logged as needing an
  operator. A restore undoes any cancel made since the backup. It also forgets the invoices of later
  drafts and revisions, so those can be paid again.
- No batch ever leaves memory, even a canceled one. Once memory is full, a seal, a retry, a cancel
  or even a revision that shrinks a draft can get 507, until the service is given more. With 1 GB,
  that begins after about 40 of the largest batches.
- A draft or a revision reads every batch that shares an invoice with it, while other writes wait.
  That takes about a second if they have two million payments between them.
