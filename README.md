# Payment batches

An HTTP service that takes batches of supplier payments from draft to the bank.
