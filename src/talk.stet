// Handles one connection. A write gets its reply only once it's safely on disk.
import error
import net
import server/listener
import server/rules
import server/store
import ./access { Role, Tokens }
import ./closing
import ./protocol
import ./queries
import ./rejection { Rejection }
import ./state { database }

const max_line_size = 1_024

pub const options: listener.Options = listener.Options {
  idle_timeout: 10m,
  request_read_timeout: 30s,
  shutdown_timeout: 4s,
}

pub fn handle_connection(edit connection: listener.Connection, tokens: Tokens) {
  connection.mark_idle()  // A shutdown doesn't wait for a connection that is between requests.
  greeting = connection.read_line(max_line_size)
  role =
    access.sign_in(connection.socket, greeting, tokens) else return connection.send("ERR auth\n")
  connection.send("OK {role.name}\n")

  loop {
    connection.mark_idle()
    line = connection.read_line(max_line_size)
    reply = respond(role, line) catch e {
      match e {
        // The client may be speaking another protocol, so its later lines mustn't run as commands.
        Rejection(:unknown) => return connection.send("ERR unknown\n")
        Rejection(reason) => "ERR {reason.name}\n"
        error.Error(failure) => {
          Log.line("the store failed: {failure}")
          return connection.send("ERR down\n")
        }
      }
    }

    connection.send(reply)
  }
}

fn respond(role: Role, line: [u8]) -> Text {
  request = protocol.parse(line)
  if not access.may(role, request) { fail Rejection.denied }

  match request {
    :report(report) => {
      receipt = database.change(rules.no_caller(), (state, _) => state.record(report))
      if receipt is :conflict { fail Rejection.conflict }
      "OK {receipt.name}\n"
    }
    :close(month) => {
      closing.close(month)
      "OK closed\n"
    }
    :query(query) => {
      now = Clock.now().seconds()
      store.read_state(database.state(), state => queries.run(state, query, now))
    }
  }
}

pub fn send_goodbye(socket: net.Conn, reason: listener.EndReason) {
  match reason {
    :full => _ = Net.write(socket, "ERR full\n")
    :too_long => _ = Net.write(socket, "ERR long\n")
    :draining | :idle | :stopped(_) | :closed | :aborted => {}
  }
}
