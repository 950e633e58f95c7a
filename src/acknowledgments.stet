// The route by which the bank acknowledges a batch.
import json { Json }
import server/http { Request, Response, SignedIn }
import server/verbs { Verbs }
import ./access
import ./bank { Receipt }
import ./batch { Status }
import ./state { database }

pub fn add_routes(edit router: http.Router<Text>) {
  router.write("POST /acknowledgments", acknowledge)
}

data Acknowledged is Json { reference: Text, status: Status }

fn acknowledge(caller: SignedIn<Text>, request: Request, receipt: Receipt) -> Response {
  database.write(request, caller, (state, tx) => {
    access.require_bank(tx, caller)
    batch = state.step(receipt.reference, batch => batch.acknowledge(receipt.total, tx.now))
    http.json_of(200, Acknowledged { reference: receipt.reference, status: batch.status })
  })
}
