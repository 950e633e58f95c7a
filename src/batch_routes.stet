// The routes by which the finance team works on batches.
import error
import json { Json }
import server/http { Created, Reply, Request, Response, SignedIn }
import server/verbs { Verbs }
import ./access
import ./batch { Batch }
import ./contents { Contents, Label, Money, Payments }
import ./state { database }

// These have room for the most payments, each with its longest texts, all escaped.
const whole_batch = http.Options { max_body: 40 << 20, cpu: 5s }

pub fn add_routes(edit router: http.Router<Text>) {
  router.with(whole_batch, group => { group.write("POST /batches", draft) })
}

data Draft is Json { title: Label, payments: Payments }

fn Draft.contents(self) -> Contents {
  Contents.of(@title, @payments)
    else fail error.bad_request("The payments add up to too much.", code: "total_too_large")
}

data Summary is Json { reference: Text, title: Text, payment_count: Int, total: Money }

fn summary(reference: Str, batch: Batch) -> Summary {
  Summary {
    reference,
    title: batch.contents.title,
    payment_count: batch.contents.payments.size,
    total: batch.contents.total,
  }
}

fn draft(caller: SignedIn<Text>, request: Request, wanted: Draft) -> Response {
  contents = wanted.contents()
  database.write(request, caller, (state, tx) => {
    drafted = access.sign_as(state, tx, :clerk)
    reference = tx.new_id()
    batch = Batch.draft(contents, drafted)
    state.batches.insert(reference, batch)
    Created(summary(reference, batch)).respond()
  })
}
