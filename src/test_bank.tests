// The bank as it behaves on a good day. It doesn't drop repeats, so the service has to avoid them.
import json
import web
import server/scenarios { FakeResponse, PeerRequest, Peers }
import ./bank { Acceptance, Bank, Order, Receipt }
import ./contents { Money }

// How it treats a batch that it's sent.
// - `slow_to_reply`: it accepts the batch, but takes 15 s to say so.
// - `slow_to_file`: it accepts the batch, but hangs up, and denies having it for the next 50 s.
// - `loses`: it hangs up, and keeps nothing.
// - `is_busy`: it answers 503, and keeps nothing.
pub type Habit = prompt | slow_to_reply | slow_to_file | loses | is_busy | refuses

pub shared data TestBank {
  habit: Habit = :prompt,
  // If this is set, it answers each send with this status and keeps nothing, whatever its habit.
  error_status: Int? = none,
  received: Int = 0,
  accepted: Map<Text, Order> = Map(),
  accepted_at: Map<Text, MonotonicTime> = Map(),
  denies_until: MonotonicTime? = none,
  // How much longer each reply takes than its habit says.
  lag: Duration = 0s,
  // How long it works on a batch that it accepts, before it replies or admits to having it.
  time_to_accept: Duration = 0s,
  // When each call that's under way will be answered.
  replies_due: List<MonotonicTime> = [],
  most_calls_at_once: Int = 0,
}

pub fn TestBank.set_habit(edit self, habit: Habit) { @habit = habit }

pub fn TestBank.set_error_status(edit self, status: Int?) { @error_status = status }

pub fn TestBank.set_lag(edit self, lag: Duration) { @lag = lag }

pub fn TestBank.set_time_to_accept(edit self, time: Duration) { @time_to_accept = time }

pub fn TestBank.forget_everything(edit self) { self = TestBank {} }

pub fn TestBank.has_from_before(edit self, reference: Str, total: Money) {
  @accepted[reference] = Order { reference, total, payments: [] }
}

fn receipt_for(order: Order) -> Text {
  json.encode(Receipt { reference: order.reference, total: order.total })
}

const hang_up = FakeResponse { status: 0 }

fn TestBank.receive(edit self, order: Order) -> FakeResponse {
  expect not @accepted.has(order.reference)  // The bank never accepts a batch twice.
  expect order.total == order.payments.sum(payment => payment.amount)
  @received += 1
  if @error_status is some(status) { return FakeResponse { status } }
  if @habit is :loses { return hang_up }
  if @habit is :is_busy { return FakeResponse { status: 503 } }
  if @habit is :refuses { return FakeResponse { status: 422 } }
  @accepted[order.reference] = order
  @accepted_at[order.reference] = Clock.monotonic() + @time_to_accept
  if @habit is :slow_to_file {
    @denies_until = Clock.monotonic() + 50s
    return hang_up
  }

  delay_ms = if @habit is :slow_to_reply { 15_000 } else { @time_to_accept.ms() }
  FakeResponse { status: 201, body: receipt_for(order), delay_ms }
}

fn TestBank.look_up(self, reference: Str) -> FakeResponse {
  is_filing = @denies_until is some(time) and Clock.monotonic() < time
  is_accepting = @accepted_at.get(reference) is some(time) and Clock.monotonic() < time
  if @accepted.get(reference) is some(order) and not is_filing and not is_accepting {
    return FakeResponse { body: receipt_for(order) }
  }

  FakeResponse { status: 404, body: `{"error":"unknown_reference"}` }
}

pub TestBank is Peers {
  fn respond(edit self, request: PeerRequest) -> FakeResponse {
    expect request.header("authorization") == "Bearer [REDACTED]"
    var response = match request.route {
      ["POST", "batches"] => {
        @receive(json.try_decode<Order>(request.body) else panic("the bank can't read a batch"))
      }
      ["GET", "batches", reference] => @look_up(reference)
      else => panic("the bank has no such route")
    }

    response.delay_ms += @lag.ms()
    now = Clock.monotonic()
    @replies_due.retain(time => time > now)
    @replies_due.push(now + 1ms * response.delay_ms)
    @most_calls_at_once = max(@most_calls_at_once, @replies_due.size)
    response
  }
}

// Even a test can only get an Acceptance by asking a bank.
pub fn acceptance(reference: Str, total: Money) -> Acceptance {
  bank = Bank.new(web.Client { site: web.site("https://bank.example") }, 1m)
  reply = web.reply(200, json.encode(Receipt { reference, total }))
  with Http = web.FakeHttp { replies: [reply] } {
    (bank.look_up(reference, total) catch _ { none }) else panic("the bank has the batch")
  }
}
