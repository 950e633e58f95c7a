// The route by which the bank acknowledges a batch.
import json { Json }
import server/http { Request, Response, SignedIn }
import server/verbs { Verbs }
import ./access
import ./bank { Receipt }
import ./batch { Batch, Status }
import ./state { State, database }

pub fn add_routes(edit router: http.Router<Text>) {
  // The bank may say more than we read, as it may in its responses.
  router.with(http.Options { ignores_unknown_names: true }, group => {
    group.write("POST /acknowledgments", acknowledge)
  })
}

data Acknowledged is Json { reference: Text, status: Status }

fn acknowledge(caller: SignedIn<Text>, request: Request, receipt: Receipt) -> Response {
  claim before record(_, given, _) {
    given == receipt and access.require_bank(_, caller) returned _
  }

  database.write(request, caller, (state, tx) => {
    access.require_bank(tx, caller)
    batch = record(edit state, receipt, tx.now)
    http.json_of(200, Acknowledged { reference: receipt.reference, status: batch.status })
  }) catch e {
    // The bank says that it has paid what the team believes was stopped.
    if e.client_code() == "canceled" {
      Log.line("batch {receipt.reference} needs an operator: acknowledged after it was canceled")
    }

    fail e
  }
}

fn record(edit state: State, receipt: Receipt, now: Moment) -> Batch {
  // It takes exactly the receipts that have the reference and the total of a batch that was sent,
  // and not canceled.
  claim succeeds
    == ((old state).batches.row(receipt.reference) is some(named)
      and named.contents.total == receipt.total
      and named.status is not :canceled
      and (named.sends() > 0 or named.status is :transmitted | :acknowledged))
  claim if succeeds {
    state.batches.row(receipt.reference)?.status == Status.acknowledged
  }

  // It changes no other batch, and a refusal changes none.
  claim every reference: Text {
    if fails or reference != receipt.reference {
      state.batches.row(reference) == (old state).batches.row(reference)
    }
  }

  state.step(receipt.reference, batch => batch.acknowledge(receipt.total, now))
}
