// The network, as the bank's calls use it.
import net

// When a process is killed, the system goes on delivering what it had written, for minutes if the
// network has stalled. So a batch could reach the bank after the restarted service had waited,
// asked and sent it again. This has the system drop whatever is undelivered when a connection ends.
pub data BankLine {}

pub BankLine is Net {
  fn connect(self, host: net.Host, port: net.Port) -> Net.connect {
    claim if result is :ok(_) { Net.reset_on_close called }

    attempt = Net.connect(host, port)
    if attempt is :ok(connection) { Net.reset_on_close(connection) }
    attempt
  }

  forward listen,
    listen_as,
    accept,
    connect_public,
    read,
    write,
    write_pieces,
    write_counted,
    read_some,
    peek,
    write_some,
    wait_for_any,
    wait_for_close,
    bytes_written,
    unacked_bytes,
    peer_key,
    cancel_on_close,
    shutdown,
    cancel_holder,
    close,
    reset_on_close,
    is_open,
    keep_open,
    attach_to_task
}
