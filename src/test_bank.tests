// The bank as it behaves on a good day. It doesn't drop repeats, so the service has to avoid them.
import json
import server/scenarios { FakeResponse, PeerRequest, Peers }
import ./bank { Order, Receipt }

// While `refuses` is set, it turns every batch down.
pub shared data TestBank { accepted: Map<Text, Order> = Map(), refuses: Bool = false }

fn receipt_for(order: Order) -> Text {
  json.encode(Receipt { reference: order.reference, total: order.total })
}

pub TestBank is Peers {
  fn respond(edit self, request: PeerRequest) -> FakeResponse {
    expect request.header("authorization") == "Bearer [REDACTED]"
    match request.route {
      ["POST", "batches"] => {
        order = json.try_decode<Order>(request.body) else panic("the bank can't read a batch")
        expect not @accepted.has(order.reference)  // The bank never accepts a batch twice.
        expect order.total == order.payments.sum(payment => payment.amount)
        if @refuses { return FakeResponse { status: 422 } }
        @accepted[order.reference] = order
        FakeResponse { status: 201, body: receipt_for(order) }
      }
      ["GET", "batches", reference] => match @accepted.get(reference) {
        some(order) => FakeResponse { body: receipt_for(order) }
        none => FakeResponse { status: 404, body: `{"error":"unknown_reference"}` }
      }
      else => panic("the bank has no such route")
    }
  }
}
