import io
import server/scenarios { run_command, start }
import ./office { with_settings }

with scenarios

test "a BANK_SETTLE_TIME of under a second stops the service before it makes its data folder" {
  // A scene's usual data folder is there from the start.
  with_settings(["BANK_SETTLE_TIME=999ms", "DATA=fresh"], autostart: false, () => {
    ended = run_command("")
    expect ended.exit_code == 2
    expect ended.stderr.contains("BANK_SETTLE_TIME: has to be at least 1s")
    expect io.list_names("fresh") fails io.Error { reason: :missing, .. }

    start(["BANK_SETTLE_TIME=1s"])
    expect not io.list_names("fresh").is_empty()
  })
}
