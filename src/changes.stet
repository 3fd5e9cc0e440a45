// The commands that change the stored data. Each returns its reply once that's safely on disk.
import server/rules
import ./events { Name, Report, WithdrawalRequest }
import ./replies
import ./reviewing
import ./snapshots { latest }
import ./state { database }

pub fn record(reports: [Report]) -> Text {
  replies.to_reports(database.change(rules.no_caller(), (state, _) => state.record_all(reports)))
}

pub fn withdraw(list: [WithdrawalRequest], staff: Str) -> Text {
  receipts = reviewing.until_done(latest, reviews => {
    database.change(rules.no_caller(), (state, _) => state.withdraw_all(list, staff, reviews))
  })

  replies.to_withdrawals(receipts)
}

pub fn retire(customer: Name) -> Text {
  receipt = reviewing.until_done(latest, reviews => {
    database.change(rules.no_caller(), (state, _) => state.retire(customer, reviews))
  })

  replies.to_retirement(receipt)
}
