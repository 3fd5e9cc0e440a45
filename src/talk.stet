// Handles one connection: signs its client in, and passes each request to the code that answers it.
import error
import net
import server/listener
import server/saved_state
import ./access { Caller, Tokens }
import ./batches
import ./changes
import ./closing
import ./protocol { max_line_size }
import ./queries
import ./rejection { Rejection }
import ./replies
import ./snapshots { latest }
import ./suspect_list

// How many bytes of requests a client may send before it reads their replies.
const max_backlog_size = 256 << 20

pub const options: listener.Options = listener.Options {
  idle_timeout: 10m,
  request_read_timeout: 30s,
  shutdown_timeout: 4s,
  queues_new_callers: false,  // A reporter mustn't wait in line behind a close or a large draft.
}

pub fn handle_connection(edit connection: listener.Connection, tokens: Tokens) {
  // Each request is answered with the role and the name that the connection signed in with.
  claim before respond(_, acting, _) {
    last access.sign_in returned some(given) and given == acting
  }

  // Nothing else on a connection reaches the store, so a client that hasn't signed in can't.
  claim never uses saved_state.Store except [respond]

  connection.mark_idle()  // A shutdown doesn't wait for a connection that is between requests.
  greeting = connection.read_line(max_line_size)
  caller = access.sign_in(connection.socket, greeting, tokens)
    else return send(edit connection, replies.goodbye(:auth))
  send(edit connection, replies.signed_in(caller.role))

  // A reporter may read nothing until it has sent its whole backlog.
  if caller.role is :reporter { connection.write_timeout = 10m }

  loop {
    connection.mark_idle()
    line = connection.read_line(max_line_size)
    reply = respond(edit connection, caller, line) catch e {
      match e {
        // The client may be speaking another protocol, so its later lines mustn't run as commands.
        Rejection(:unknown) => return send(edit connection, replies.refusal(:unknown))
        Rejection(reason) => replies.refusal(reason)
        listener.EndReason(reason) => fail reason
        error.Error(failure) => {
          Log.line("the store failed: {failure}")
          return send(edit connection, replies.goodbye(:down))
        }
      }
    }

    send(edit connection, reply)
  }
}

// It keeps reading, since a client that's still sending may not read until it has finished.
fn send(edit connection: listener.Connection, reply: Str) {
  connection.send_while_reading(reply, max_backlog_size)
}

// Returns the reply, or the rest of one whose beginning has been sent already.
fn respond(edit connection: listener.Connection, caller: Caller, line: [u8]) -> Text {
  claim if caller.role is not :staff {
    changes.withdraw never called
      and changes.retire never called
      and closing.close never called
      and queries.run never called
      and suspect_list.write never called
  }

  claim if caller.role is not :reporter { changes.record never called }
  claim never uses saved_state.Database.change except [
    changes.record,
    changes.withdraw,
    changes.retire,
    closing.close,
  ]

  // A withdrawal is made in the caller's own name.
  claim before changes.withdraw(_, staff) { staff == caller.name }

  request = protocol.parse(line)
  if not access.may(caller.role, request) { fail Rejection.denied }

  match request {
    :report(first) => changes.record(batches.reports(edit connection, first))
    :withdraw(first) => changes.withdraw(batches.withdrawals(edit connection, first), caller.name)
    :retire(customer) => changes.retire(customer)
    :close(month) => {
      closing.close(month)
      replies.closed
    }
    :suspects(cutoff) => suspect_list.write(latest, cutoff, piece => send(edit connection, piece))
    :query(query) => queries.run(latest, query)
  }
}

pub fn send_goodbye(socket: net.Conn, reason: listener.EndReason) {
  match reason {
    :full => _ = Net.write(socket, replies.goodbye(:full))
    :too_long => _ = Net.write(socket, replies.goodbye(:long))
    :draining | :idle | :stopped(_) | :closed | :aborted => {}
  }
}
