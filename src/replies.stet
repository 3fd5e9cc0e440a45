// Words the replies to changes, and the refusals of requests.
import ./rejection { Rejection }
import ./state { Receipt, RetirementReceipt, WithdrawalReceipt }

// Returns a line for each report.
pub fn to_reports(receipts: [Receipt]) -> Text {
  receipts.map(receipt => to_report(receipt)).join("")
}

table to_report(receipt: Receipt) -> Str {
  :recorded  => "OK recorded\n"
  :duplicate => "OK duplicate\n"
  :conflict  => "ERR conflict\n"
}

// Returns a line for each withdrawal.
pub fn to_withdrawals(receipts: [WithdrawalReceipt]) -> Text {
  receipts.map(receipt => to_withdrawal(receipt)).join("")
}

table to_withdrawal(receipt: WithdrawalReceipt) -> Str {
  :withdrawn => "OK withdrawn\n"
  :duplicate => "OK duplicate\n"
  :missing   => "ERR missing\n"
}

pub table to_retirement(receipt: RetirementReceipt) -> Str {
  :retired   => "OK retired\n"
  :duplicate => "OK duplicate\n"
}

pub const closed = "OK closed\n"

pub fn refusal(reason: Rejection) -> Text { "ERR {reason.name}\n" }
