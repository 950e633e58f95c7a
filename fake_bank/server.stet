// A fake bank to try the service against. It keeps what it's sent in memory, and takes any token.
// It accepts a repeat like any other batch, and counts it, so that one would be seen.
import error
import json { Json }
import net
import tasks
import server/auth
import server/http { Anyone, Created, NoLimit }
import server/verbs { Verbs }
import /src/bank { Order }
import /src/contents { Money }

pub data Entry is Json { reference: Text, total: Money, payment_count: Int, times_accepted: Int }

port Books {
  accept(order: Order) -> Entry
  find(reference: Str) -> Entry?
}

shared type InMemory { entries: Map<Text, Entry> = Map() }

InMemory is Books {
  fn accept(edit self, order: Order) -> Entry {
    entry = Entry {
      reference: order.reference,
      total: order.total,
      payment_count: order.payments.size,
      times_accepted: (@entries.get(order.reference)?.times_accepted else 0) + 1,
    }

    @entries[order.reference] = entry
    entry
  }

  fn find(self, reference: Str) -> Entry? { @entries.get(reference) }
}

// It accepts a batch at once, and replies after `reply_delay`, which leaves time to stop the
// sender.
pub fn serve(port: net.Port, reply_delay: Duration) {
  config = http.Config { max_body: 40 << 20, cpu: 5s }
  with Books = InMemory {} {
    http.serve("127.0.0.1", port, config, auth.no_sign_in, http.coded_errors, router => {
      router.write("POST /batches", (_: Anyone<NoLimit>, order: Order) => {
        entry = Books.accept(order)
        _ = tasks.sleep(reply_delay)
        Created(entry)
      })

      router.read("GET /batches/:reference", (_: Anyone, reference: Str) => {
        Books.find(reference) else fail error.new(404, code: "unknown_reference")
      })
    })
  }
}
