// Kills the built service while a batch is waiting in its socket, as it would if the network had
// stalled. The batch mustn't arrive afterwards, since by then it may have been sent again.
import exec
import net
import tasks
import ./drafts { large_batch, pay }
import ./raw_http { denial }
import ./service { bank_port, check, field, hire, log_in, service_url, start, url_at }

// 270 KB, which is twice what Linux takes in for an unread socket. The sender's holds the rest.
fn batch() -> Text { large_batch(2500, pay("1", to: "GB1", memo: "m".repeat(50))) }

fn seal_batch(url: Url) {
  admin = log_in(url, "boss")
  (clerk, approver) = (hire(url, admin, "ann", "clerk"), hire(url, admin, "bo", "approver"))
  reference = field(clerk.post("/batches", :json(batch())), "reference")
  _ = approver.post("/batches/{reference}/approve", :json(`{"revision":1}`))
  _ = clerk.post("/batches/{reference}/seal", :empty)
}

// Takes the service's next call, and reads just the start of it.
fn next_call(listener: net.Conn, method: Str) -> net.Conn {
  :ok(connection) = Net.accept(listener) else panic("the bank wasn't called")
  var received = List<u8>()
  _ = Net.read(connection, edit received, 1000)
  check(received.starts_with(method), "the bank is asked, and then sent the batch")
  connection
}

fn main() {
  port = bank_port()
  :ok(listener) = Net.listen("127.0.0.1", port) else panic("the bank's port is in use")
  running = start(url_at(port))
  seal_batch(service_url())
  question = next_call(listener, "GET")
  _ = Net.write(question, denial)

  send = next_call(listener, "POST")
  _ = tasks.sleep(2s)  // so that the service has written all of it
  _ = exec.stop(running, :kill, 0s)

  var received = List<u8>()
  while Net.read(send, edit received, 65_536) is :ok(_) {}
  check(not received.ends_with("]}"), "a batch doesn't arrive after its sender was killed")
}
