// meter --listen HOST:PORT --first-month YYYY-MM [--data DIR]
//
// Collects start, resize and stop reports, and turns them into monthly statements.
// REPORTER_TOKENS and STAFF_TOKENS each hold name:token pairs, separated by commas.
import cli
import net
import system
import tasks
import time { YearMonth }
import server/config
import server/listener
import server/rules
import server/saved_state
import server/saved_state_disk
import server/store
import ./access
import ./closing
import ./snapshots
import ./state { database }
import ./talk

// Only a request that's been checked against its role can close a month or read the store.
claim never uses closing.close except [talk.respond]
claim never uses saved_state.Database.state except [talk.respond]

// Every read of the disk outside a change takes a new snapshot, and survives its being dropped.
claim never uses store.read_state except [snapshots.read]

data Options is cli.Cli {
  listen: net.Address,     // where clients connect
  first_month: YearMonth,  // the first month to bill, which can't be changed later
  data: cli.File?,         // the folder that holds the events and statements (data by default)
}

fn run_listener(address: net.Address, tokens: access.Tokens) {
  has_listened = listener.serve(
    address.host,
    address.port,
    talk.options,
    port => Console.line("listening on {address.line_with_port(port)}"),
    connection => talk.handle_connection(edit connection, tokens),
    talk.send_goodbye,
  )
  if not has_listened { tasks.quit(1) }
}

fn main() {
  system.private_file_modes()  // so that this machine's other users can't read what it saves
  options = cli.read<Options>("meter")
  tokens = access.read_tokens()
  data: Path = options.data?.path() else "data"
  with saved_state.Store = saved_state_disk.open_in(database, data) {
    first_month = database.change(rules.no_caller(), (state, _) => state.begin(options.first_month))
    if first_month != options.first_month {
      fail config.exit_error(2, "--first-month has to be {first_month}, where this data begins")
    }

    database.upkeep().run(() => run_listener(options.listen, tokens))
  }
}
