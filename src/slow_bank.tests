// Banks that are slow, but keep within BANK_SETTLE_TIME. A scene's own bank only ever sees whole
// requests, so some of these play one at the level of bytes.
import net
import server/scenarios { Peers, becomes_true, set_peer, wait }
import /test/drafts { large_batch, pay }
import /test/raw_http { acceptance, denial }
import ./office {
  Team, for_invoice, hire_team, send_cancel, with_server, with_settings, with_settle_time,
}
import ./test_bank { TestBank }

with scenarios, Peers = TestBank {}

test "a batch that the bank takes 25 seconds to refuse is refused, and can be canceled" {
  with_server(() => {
    team = hire_team()
    Peers.set_habit(:refuses)
    Peers.set_lag(25s)
    reference = team.sealed(for_invoice)
    wait(51s)
    shown = team.look_at(reference)
    expect shown.text_at("transmission.problem") == "refused"
    expect shown.int_at("transmission.sends") == 1
    expect send_cancel(team.cy, reference).status() == 200
    expect team.ann.post("/batches", for_invoice).status() == 201
  })
}

fn was_sent_once(team: Team, reference: Str) -> Bool {
  shown = team.look_at(reference)
  shown.text_at("status") == "transmitted" and shown.int_at("transmission.sends") == 1
}

test "a batch gets to a bank that takes 25 seconds to answer" {
  with_server(() => {
    team = hire_team()
    Peers.set_lag(25s)
    reference = team.sealed()
    wait(51s)
    expect was_sent_once(team, reference)
  })
}

const bank_port: net.Port = 9000

// Runs a scene that takes the bank's calls itself, from the listener that it's given.
fn as_the_bank(settle_time: Duration, scene: fn(net.Conn)) {
  bank_url = "http://127.0.0.1:{bank_port}"
  with_settings(["BANK_URL={bank_url}", "BANK_SETTLE_TIME={settle_time}"], () => {
    :ok(listener) = Net.listen("127.0.0.1", bank_port) else panic("the bank's port is in use")
    scene(listener)
  })
}

// This is about 370 bytes long.
const long_payment = pay("1", payee: "a".repeat(140), memo: "a".repeat(140))

fn next_call(listener: net.Conn) -> net.Conn {
  :ok(call) = Net.accept(listener) else panic("the bank wasn't called")
  call
}

// Reads a whole request, and takes this long over each byte.
fn read_request(call: net.Conn, method: Str, time_per_byte: Duration = 0s) {
  var received = List<u8>()
  while not received.ends_with(if method == "GET" { "\r\n\r\n" } else { "]}" }) {
    :ok(count) = Net.read(call, edit received, 12_500) else panic("the service hung up")
    wait(time_per_byte * count)
  }

  expect received.starts_with(method)
}

test "10,000 payments get to a bank that reads 125,000 bytes a second" {
  set_time_limit(5m)
  as_the_bank(1m, listener => {
    team = hire_team()
    reference = team.sealed(large_batch(10_000, long_payment))
    question = next_call(listener)
    read_request(question, "GET")
    _ = Net.write(question, denial)

    send = next_call(listener)
    read_request(send, "POST", 8us)
    _ = Net.write(send, acceptance(reference, 10_000))
    wait(1s)
    expect was_sent_once(team, reference)
  })
}

test "a call that's never answered ends after BANK_SETTLE_TIME, or 20 seconds if that's longer" {
  (settle_time, limit) = each((1m, 1m), (3s, 20s), (5m, 5m))
  with_settle_time(settle_time, () => {
    team = hire_team()
    set_peer("bank", :stall)
    reference = team.sealed()
    wait(limit - 100ms)
    expect not team.look_at(reference).contains("problem")
    wait(1s)
    expect team.look_at(reference).text_at("transmission.problem") == "no_answer"
  })
}

// Where in a call the bank goes silent. The HTTP client can have a limit of its own for each.
type Point = before_reading | before_answering | in_headers | in_body
data Silence { at: Point, time: Duration }

fn answer(listener: net.Conn, method: Str, reply: Str, silence: Silence) {
  call = next_call(listener)
  if silence.at is :before_reading { wait(silence.time) }
  read_request(call, method)
  split = match silence.at {
    :before_reading | :before_answering => 0
    :in_headers => 20
    :in_body => reply.size - 1
  }

  _ = Net.write(call, reply[..split])
  if silence.at is not :before_reading { wait(silence.time) }
  expect Net.write(call, reply[split..]) is :sent
}

type Seconds = Int where 1 <= it <= 300

test "no call is cut off within BANK_SETTLE_TIME, wherever the bank goes silent" (
  seconds: Seconds,
) {
  set_time_limit(5m)
  settle_time = 1s * seconds
  silence = Silence { at: each(Point.all), time: max(settle_time, 20s) - 100ms }
  as_the_bank(settle_time, listener => {
    team = hire_team()
    batch = large_batch(600, long_payment)  // This is too large for the network's buffers.
    reference = team.sealed(batch)
    answer(listener, "GET", denial, silence)
    answer(listener, "POST", acceptance(reference, 600), silence)
    wait(1s)
    expect was_sent_once(team, reference)
  })
}
