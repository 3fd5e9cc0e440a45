// Closes a month. Events keep arriving meanwhile, and count from the next month.
import time { YearMonth }
import server/rules
import ./calendar
import ./events { Name }
import ./snapshots { latest }
import ./state { database, Part, State, Summary }

// Together these keep a change to 16 MB, which is well under the store's limit.
const page_size = 32 << 10
const parts_per_change = 500

// If this is interrupted, calling it again carries on with the statements that aren't saved yet.
pub fn close(month: YearMonth) {
  database.change(rules.no_caller(), (state, tx) => state.begin_closing(month, tx.now.seconds()))

  var unsaved = List<(Name, Part)>()
  for customer in snapshots.read(latest, (state, _) => state.customers_in(month)) {
    parts = snapshots.read(latest, (state, _) => parts_to_save(state, customer, month))
    for part in take parts {
      unsaved.push((customer, part))
      if unsaved.size == parts_per_change { save(month, replace(edit unsaved, [])) }
    }
  }

  save(month, unsaved)
  database.change(rules.no_caller(), (state, _) => state.finish_closing(month))
}

fn save(month: YearMonth, parts: [(Name, Part)]) {
  database.change(rules.no_caller(), (state, _) => state.save_parts(month, parts))
}

// Returns the parts of a customer's statement, in the order that they have to be saved.
pub fn parts_to_save(state: State, customer: Name, month: YearMonth) -> List<Part> {
  // Only a statement that's already saved is skipped.
  claim result.is_empty() == state.has_summary(customer, month)

  // The pages come in order, and then a summary that counts them, and charges up to the month's
  // end.
  claim every index in 0..result.size - 1 { result[index] is :page(number, _) and number == index }
  claim if result.last() is some(last) {
    last is :summary(summary)
      and summary.page_count == result.size - 1
      and state.is_settled_by(summary.charges, customer, month, calendar.period_of(month).until)
  }

  if state.summary(customer, month) is not none { return [] }

  statement = state.draw_up(customer, month, calendar.period_of(month).until)
  var parts = List<Part>()
  for page in pages_of(statement.text) { parts.push(:page(parts.size, page)) }

  parts.push(:summary(Summary { charges: statement.charges, page_count: parts.size }))
  parts
}

// Cuts only between characters, since the name of a member of staff needn't be ASCII.
fn pages_of(text: Str) -> List<Str> {
  var pages = List<Str>(), rest: Str = text
  while not rest.is_empty() {
    page = rest.first_bytes(page_size)
    pages.push(page)
    rest = rest[page.size..]
  }

  pages
}
