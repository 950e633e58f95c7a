// Starting on a backup, which knows nothing of the sends that came after it.
import io
import server/scenarios { Peers, becomes_true, kill, send_sigterm, set_peer, start, wait }
import ./office { hire_team, send_seal, with_server }
import ./test_bank { TestBank }

with scenarios, Peers = TestBank {}

type Backup = List<(Text, List<u8>)>

fn data_files() -> List<Text> {
  names = io.list_names("data") catch e { panic("{e}") }
  names.map(name => "data/{name}")
}

// Stops the service, and copies its data.
fn back_up() -> Backup {
  send_sigterm()
  data_files().filter_map(path => (copy path, try scenarios.read_file_bytes(path)))
}

fn start_on(backup: Backup) {
  for path in data_files() { scenarios.remove_file(path) }
  for (path, bytes) in backup { scenarios.write_file(path, bytes) }
  start([])
}

test "a batch that the bank is still accepting isn't sent again after a restore" {
  with_server(() => {
    team = hire_team()
    is_sealed = each(true, false)
    set_peer("bank", :status(503), optional: true)
    reference = if is_sealed { team.sealed() } else { team.approved() }
    wait(1s)
    backup = back_up()

    set_peer("bank", :ok)
    Peers.set_time_to_accept(15s)
    start([])
    if not is_sealed { expect send_seal(team.ann, reference).status() == 200 }
    expect becomes_true(70s, () => Peers.received == 1)
    wait(1s)
    kill()
    wait(2s)

    start_on(backup)
    if not is_sealed { expect send_seal(team.ann, reference).status() == 200 }
    expect becomes_true(70s, () => team.status_of(reference) == "transmitted")
    expect Peers.received == 1 and team.look_at(reference).int_at("transmission.sends") == 0
  })
}
