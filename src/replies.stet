// Words every reply but the answers to queries and SUSPECTS.
import ./access { Role }
import ./rejection { Rejection }
import ./state { Receipt, RetirementReceipt, WithdrawalReceipt }

pub fn signed_in(role: Role) -> Text { "OK {role.name}\n" }

// Returns a line for each report.
pub fn to_reports(receipts: [Receipt]) -> Text {
  receipts.map(receipt => to_report(receipt)).join("")
}

table to_report(receipt: Receipt) -> Str {
  :recorded  => "OK recorded\n"
  :duplicate => "OK duplicate\n"
  :conflict  => "ERR conflict\n"
}

// Returns a line for each withdrawal.
pub fn to_withdrawals(receipts: [WithdrawalReceipt]) -> Text {
  receipts.map(receipt => to_withdrawal(receipt)).join("")
}

table to_withdrawal(receipt: WithdrawalReceipt) -> Str {
  :withdrawn => "OK withdrawn\n"
  :duplicate => "OK duplicate\n"
  :missing   => "ERR missing\n"
}

pub table to_retirement(receipt: RetirementReceipt) -> Str {
  :retired   => "OK retired\n"
  :duplicate => "OK duplicate\n"
}

pub const closed = "OK closed\n"

pub fn refusal(reason: Rejection) -> Text { "ERR {reason.name}\n" }

// Why the server is closing a connection.
pub type Goodbye =
  | auth  // The first line didn't sign in.
  | long  // A line was too long.
  | full  // There are too many clients.
  | down  // The store failed.

pub fn goodbye(reason: Goodbye) -> Text { "ERR {reason.name}\n" }
