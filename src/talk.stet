// Handles one connection. A write gets its reply only once it's safely on disk.
import error
import net
import server/listener
import server/rules
import server/saved_state
import ./access { Caller, Tokens }
import ./batches
import ./closing
import ./events { Name, Report, WithdrawalRequest }
import ./protocol { max_line_size }
import ./queries
import ./rejection { Rejection }
import ./reviewing
import ./snapshots { latest }
import ./state { database, WithdrawalReceipt }
import ./suspect_list

// How many bytes of requests a client may send before it reads their replies.
const max_backlog_size = 256 << 20

pub const options: listener.Options = listener.Options {
  idle_timeout: 10m,
  request_read_timeout: 30s,
  shutdown_timeout: 4s,
  queues_new_callers: false,  // A reporter mustn't wait in line behind a close or a large draft.
}

pub fn handle_connection(edit connection: listener.Connection, tokens: Tokens) {
  // Each request is answered with the role and the name that the connection signed in with.
  claim before respond(_, acting, _) {
    last access.sign_in returned some(given) and given == acting
  }

  // Nothing else on a connection reaches the store, so a client that hasn't signed in can't.
  claim never uses saved_state.Store except [respond]

  connection.mark_idle()  // A shutdown doesn't wait for a connection that is between requests.
  greeting = connection.read_line(max_line_size)
  caller = access.sign_in(connection.socket, greeting, tokens)
    else return send(edit connection, "ERR auth\n")
  send(edit connection, "OK {caller.role.name}\n")

  // A reporter may read nothing until it has sent its whole backlog.
  if caller.role is :reporter { connection.write_timeout = 10m }

  loop {
    connection.mark_idle()
    line = connection.read_line(max_line_size)
    reply = respond(edit connection, caller, line) catch e {
      match e {
        // The client may be speaking another protocol, so its later lines mustn't run as commands.
        Rejection(:unknown) => return send(edit connection, "ERR unknown\n")
        Rejection(reason) => "ERR {reason.name}\n"
        listener.EndReason(reason) => fail reason
        error.Error(failure) => {
          Log.line("the store failed: {failure}")
          return send(edit connection, "ERR down\n")
        }
      }
    }

    send(edit connection, reply)
  }
}

// It keeps reading, since a client that's still sending may not read until it has finished.
fn send(edit connection: listener.Connection, reply: Str) {
  connection.send_while_reading(reply, max_backlog_size)
}

// Returns the reply, or the rest of one whose beginning has been sent already.
fn respond(edit connection: listener.Connection, caller: Caller, line: [u8]) -> Text {
  claim if caller.role is not :staff {
    withdraw never called
      and retire never called
      and closing.close never called
      and queries.run never called
      and suspect_list.write never called
  }

  claim if caller.role is not :reporter { record never called }
  claim never uses saved_state.Database.change except [record, withdraw, retire, closing.close]

  // A withdrawal is made in the caller's own name.
  claim before withdraw(_, staff) { staff == caller.name }

  request = protocol.parse(line)
  if not access.may(caller.role, request) { fail Rejection.denied }

  match request {
    :report(first) => record(batches.reports(edit connection, first))
    :withdraw(first) => withdraw(batches.withdrawals(edit connection, first), caller.name)
    :retire(customer) => retire(customer)
    :close(month) => {
      closing.close(month)
      "OK closed\n"
    }
    :suspects(cutoff) => suspect_list.write(latest, cutoff, piece => send(edit connection, piece))
    :query(query) => queries.run(latest, query)
  }
}

// Returns a line for each report.
fn record(reports: [Report]) -> Text {
  receipts = database.change(rules.no_caller(), (state, _) => state.record_all(reports))
  var replies = ""
  for receipt in receipts {
    replies.add(match receipt {
      :recorded => "OK recorded\n"
      :duplicate => "OK duplicate\n"
      :conflict => "ERR conflict\n"
    })
  }

  replies
}

// Returns a line for each withdrawal.
fn withdraw(list: [WithdrawalRequest], staff: Str) -> Text {
  receipts = reviewing.until_done(latest, reviews => {
    database.change(rules.no_caller(), (state, _) => state.withdraw_all(list, staff, reviews))
  })

  receipts.map(receipt => withdrawal_reply(receipt)).join("")
}

table withdrawal_reply(receipt: WithdrawalReceipt) -> Str {
  :withdrawn => "OK withdrawn\n"
  :duplicate => "OK duplicate\n"
  :missing   => "ERR missing\n"
}

fn retire(customer: Name) -> Text {
  receipt = reviewing.until_done(latest, reviews => {
    database.change(rules.no_caller(), (state, _) => state.retire(customer, reviews))
  })

  "OK {receipt.name}\n"
}

pub fn send_goodbye(socket: net.Conn, reason: listener.EndReason) {
  match reason {
    :full => _ = Net.write(socket, "ERR full\n")
    :too_long => _ = Net.write(socket, "ERR long\n")
    :draining | :idle | :stopped(_) | :closed | :aborted => {}
  }
}
