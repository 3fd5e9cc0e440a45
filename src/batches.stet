// Gathers the requests of one kind that have already arrived on a connection, so that they're saved
// in one change, and a stream doesn't wait for the disk once for each.
import tasks
import server/listener
import ./events { Report, WithdrawalRequest }
import ./protocol { max_line_size, Request }

data Limits {
  max_size: Int,
  reads_on: Bool,  // The batch may go past what the connection's last read brought in.
}

const report_limits = Limits { max_size: 1_000, reads_on: false }

// A retired customer's whole history is read once for each batch, so these are as long as can be.
const withdrawal_limits = Limits { max_size: 10_000, reads_on: true }

// A read with no time at all is canceled before it looks. This gives it enough to take what has
// already arrived, and hardly delays the replies to a client that has sent everything.
const read_time = 1ms

pub fn reports(edit connection: listener.Connection, take first: Report) -> List<Report> {
  gather(edit connection, first, report_limits, request => {
    :report(report) = take request else return none
    report
  })
}

pub fn withdrawals(
  edit connection: listener.Connection,
  take first: WithdrawalRequest,
) -> List<WithdrawalRequest> {
  gather(edit connection, first, withdrawal_limits, request => {
    :withdraw(withdrawal) = take request else return none
    withdrawal
  })
}

// Returns `first` and the requests after it, up to the first line that `pick` doesn't want.
fn gather<T: Owned>(
  edit connection: listener.Connection,
  take first: T,
  limits: Limits,
  pick: fn(take Request) -> T?,
) -> List<T> {
  var batch: List<T> = [first]
  while batch.size < limits.max_size {
    // A lone request doesn't wait. If the connection has ended, the next read finds that too.
    if limits.reads_on and batch.size > 1 and needs_more_input(connection) {
      tasks.limit_waits(read_time, () => connection.fill_buffer()) catch _ { break }
      continue
    }

    (request, size) = peek_request(connection) else break
    batch.push(pick(request) else break)
    connection.skip(size)
  }

  batch
}

fn needs_more_input(connection: listener.Connection) -> Bool {
  connection.buffered_size() < max_line_size and not connection.buffered().has('\n')
}

// Returns the next request and the size of its line, if all of that has been read and is valid.
fn peek_request(connection: listener.Connection) -> (Request, Int)? {
  end = try connection.buffered().first_items(max_line_size).find('\n')
  (protocol.parse(connection.buffered()[..end]) catch _ { return none }, end + 1)
}
