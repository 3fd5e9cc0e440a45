// Starts the real main on a simulated network, disk and clock. The tests in scenes/ build on this.
import server/scenarios
import ./scenes/client { set_clock }

with scenarios

pub const kanji_name = "𠮷".repeat(60) + " 花子"

// Runs a scenario against a server that bills from October 2026, on the sixth of January 2027.
pub fn with_server(scenario: fn()) {
  settings = [
    "--listen",
    "127.0.0.1:8090",
    "--first-month",
    "2026-10",
    "REPORTER_TOKENS=fleet:reporter-0123456789abcdef",
    "STAFF_TOKENS=ann:staff-0123456789abcdef,bob:bob-0123456789abcdef,{kanji_name}:kanji-0123456789abcdef",
  ]

  scenarios.run(main, settings: settings, () => {
    set_clock("2027-01-06T00:00:00Z")
    scenario()
  })
}

test "the first month can't be changed" {
  with_server(() => {
    scenarios.send_sigterm()
    restart = scenarios.run_command("--listen 127.0.0.1:8090 --first-month 2026-09")
    expect restart.exit_code == 2
    expect restart.stderr.contains("--first-month has to be 2026-10")
  })
}

test "the server won't start with one token for both roles, and makes no data folder" {
  settings = [
    "REPORTER_TOKENS=fleet:shared-0123456789abcdef", "STAFF_TOKENS=ann:shared-0123456789abcdef",
  ]
  scenarios.run(main, autostart: false, settings: settings, () => {
    result = scenarios.run_command("--listen 127.0.0.1:8090 --first-month 2026-10 --data fresh")
    expect result.exit_code == 2
    expect result.stderr.contains("REPORTER_TOKENS and STAFF_TOKENS can't share a token")
    expect not scenarios.main_host().edit_disk(disk => disk.folders.has("fresh"))
  })
}
