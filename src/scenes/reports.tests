// Recording events, through repeats, races and failures.
import tasks
import server/scenarios { power_loss, set_disk_fault, start, write_bytes }
import ../helpers { start_web }
import ../main { with_server }
import ./client { send, set_clock, sign_in }

with scenarios

test "an event is recorded once, and its id can't be reused for another" {
  with_server(() => {
    expect send("reporter", start_web) == "OK recorded"
    expect send("reporter", start_web) == "OK duplicate"
    expect send("reporter", "START acme e1 workers web 2026-10-31T21:00:00+01:00 2")
      == "OK duplicate"
    expect send("reporter", "START acme e1 workers web 2026-10-31T20:00:00Z 3") == "ERR conflict"
    expect send("reporter", "START bolt e1 workers web 2026-10-31T20:00:00Z 3") == "OK recorded"
  })
}

test "when several systems send one event at once, just one records it" {
  with_server(() => {
    replies = simulate(only: [], () => tasks.map_index(3, i => send("reporter {i}", start_web)))
    expect replies.sorted() == ["OK duplicate", "OK duplicate", "OK recorded"]
  })
}

test "whatever fails, an acknowledged event is kept" {
  with_server(() => {
    reply = simulate(() => send("reporter", start_web))
    again = send("reporter", start_web)
    expect again == "OK duplicate" or (again == "OK recorded" and reply != "OK recorded")

    power_loss()
    start([])
    expect send("reporter", start_web) == "OK duplicate"
  })
}

test "a repeat isn't acknowledged while the first copy is still on its way to the disk" {
  with_server(() => {
    set_disk_fault(:slow(2s))
    _ = write_bytes("first", "{sign_in("reporter")}{start_web}\n", 100ms)
    expect send("reporter", start_web) == "OK duplicate"

    power_loss()
    set_disk_fault(:ok)
    start([])
    expect send("staff", "EVENT acme e1") == "OK 2026-10 {start_web}"
  })
}

test "an event that can't be saved isn't acknowledged" {
  with_server(() => {
    set_disk_fault(:full)
    expect send("reporter", start_web) == "ERR down"
    set_disk_fault(:ok)
    expect send("reporter", start_web) == "OK recorded"
  })
}

test "a draft counts a running resource up to the server's own time" {
  with_server(() => {
    expect send("reporter", start_web) == "OK recorded"
    set_clock("2027-01-01T03:00:00Z")
    expect send("staff", "STATEMENT acme 2027-01").lines()[..2]
      == ["OK 3 draft", "usage acme 2027-01 workers hours=6.0000 seconds=21600"]
  })
}
