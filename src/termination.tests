// Sends the service SIGTERM while a batch is half way down the wire. A scene's bank only ever sees
// whole requests, so this test plays the bank at the level of bytes.
import fake_net
import json
import net
import system { FakeDisk, FakeEnv }
import tasks
import server/fakes { FakeSignal }
import /test/drafts { large_batch, pay }
import /test/raw_http { acceptance, denial, message }
import ./main

const bank_port: net.Port = 9000

const variables: List<(Text, Text)> = [
  ("ADMIN_NAME", "boss"),
  ("ADMIN_PASSWORD", "boss password"),
  ("BANK_URL", "http://127.0.0.1:{bank_port}"),
  ("BANK_TOKEN", "[REDACTED]"),
]

with fake_net, Fs, Disk, FileInfo, FileControl = FakeDisk.new()
with Env = FakeEnv { vars: Map.of_pairs(variables) }

// Calls the service, and returns one field of its response.
fn call(route: Str, token: Str, body: Str, field: Str) -> Text {
  head = "{route} HTTP/1.1\r\nhost: localhost\r\ncontent-type: application/json"
  signed = if token.is_empty() { head } else { "{head}\r\nauthorization: Bearer {token}" }
  (response, _) = fakes.send_request(8080, message(signed, body), false, 0)
  json.parse(response.cut_text("\r\n\r\n").1 else "").at(field).text() catch _ {
    panic("{response}")
  }
}

fn log_in(name: Str) -> Text {
  call("POST /login", "", "\{\"name\":\"{name}\",\"password\":\"{name} password\"}", "token")
}

fn hire(name: Str, duty: Text) -> Text {
  person = json.object().put("name", name).put("password", "{name} password").put("duties", [duty])
  _ = call("POST /people", log_in("boss"), person.finish(), "id")
  log_in(name)
}

// Seals a batch that is too large for the network's buffers, and returns its reference.
fn seal_large_batch() -> Text {
  (ann, bo) = (hire("ann", "clerk"), hire("bo", "approver"))
  reference = call("POST /batches", ann, large_batch(2000, pay("1", to: "GB1")), "reference")
  _ = call("POST /batches/{reference}/approve", bo, `{"revision":1}`, "status")
  call("POST /batches/{reference}/seal", ann, "", "reference")
}

fn deny_having_it() -> Text { fakes.serve_once(bank_port, denial) }

// Reads the start of one request, and then nothing more until the service has gone.
fn stall_after_first_bytes() -> Text {
  :ok(listener) = Net.listen("127.0.0.1", bank_port) else panic("the bank's port is in use")
  :ok(connection) = Net.accept(listener) else panic("nothing was sent")
  var received = List<u8>()
  _ = Net.read(connection, edit received, 1000)
  _ = tasks.sleep(15s)
  Net.close(connection)
  Net.close(listener)
  received.utf8_lossy()
}

test "a batch that SIGTERM cut off is asked about, and then sent whole" {
  (_, reference, fragment) = with Signal = FakeSignal { at_ms: 5000 } {
    tasks.all(
      () => main.main(),
      () => {
        _ = tasks.sleep(1s)
        seal_large_batch()
      },
      () => {
        _ = deny_having_it()
        stall_after_first_bytes()
      },
    )
  }

  expect fragment.starts_with("POST /batches ") and not fragment.ends_with("]}")

  fakes.reset_process()
  (requests, _, status) = with Signal = FakeSignal { at_ms: 120_000 } {
    tasks.all(
      () => [
        deny_having_it(),
        deny_having_it(),
        fakes.serve_once(bank_port, acceptance(reference, 2000)),
      ],
      () => main.main(),
      () => {
        _ = tasks.sleep(90s)
        call("GET /batches/{reference}", log_in("ann"), "", "status")
      },
    )
  }

  expect requests[..2].all(request => request.starts_with("GET /batches/{reference} "))
  expect requests[2].starts_with("POST /batches ") and requests[2].count("Acme") == 2000
  expect status == "transmitted"
}
