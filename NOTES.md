# Notes

## Open questions
- **What is the bank's real protocol?** SPEC.md gives none, so the service speaks one of its own.
- **How late can the bank act on a request?** A bank that says "unknown reference" may still be
  working on an earlier request. The service takes it that this ends within a set time.

## What must always hold
1. The bank never accepts a batch twice, whenever the service is stopped.
2. No byte about a batch reaches the bank until the start of its transmission is on disk.
3. A batch only moves forward: draft, approved, sealed, transmitted, acknowledged.
4. Nobody approves a batch that they drafted.
5. What is paid is what was approved: a batch's contents never change once it has left draft.
6. A batch's total is exactly the sum of its payments.
7. An acknowledgment with an unknown reference or the wrong total is refused, and changes nothing.
