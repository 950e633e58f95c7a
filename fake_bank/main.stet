// Runs the fake bank, on this machine only.
import settings
import ./server

fn main() {
  port = settings.port("BANK_PORT") else 8081
  server.serve(port, settings.duration("BANK_REPLY_DELAY") else 0s)
}
