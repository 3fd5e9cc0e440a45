// Parses a line into a request. README.md lists the commands.
import time { YearMonth }
import ./calendar { EventTime, Second }
import ./events { Action, Event, Meter, Name, Report, WithdrawalRequest, Units }
import ./rejection { Rejection }

pub const max_line_size = 1_024

pub type Request =
  | report(Report)
  | withdraw(WithdrawalRequest)
  | retire(customer: Name)
  | close(YearMonth)
  | suspects(cutoff: Second)
  | query(Query)

pub type Query =
  | statement(customer: Name, month: YearMonth)
  | totals(month: YearMonth)
  | event(customer: Name, id: Name)
  | status

pub fn parse(line: [u8]) -> Request {
  words = line.utf8_lossy().words().map(word => Text(word))
  match words[..] {
    ["START", _, _, _, _, _, units] => :report(parse_report(words, :start(parse_units(units))))
    ["RESIZE", _, _, _, _, _, units] => :report(parse_report(words, :resize(parse_units(units))))
    ["STOP", _, _, _, _, _] => :report(parse_report(words, :stop))
    ["WITHDRAW", customer, id, reason] => :withdraw(WithdrawalRequest {
      customer: parse_name(customer),
      id: parse_name(id),
      reason: parse_name(reason),
    })
    ["RETIRE", customer] => :retire(parse_name(customer))
    ["CLOSE", month] => :close(parse_month(month))
    ["STATEMENT", customer, month] => :query(:statement(parse_name(customer), parse_month(month)))
    ["TOTALS", month] => :query(:totals(parse_month(month)))
    ["EVENT", customer, id] => :query(:event(parse_name(customer), parse_name(id)))
    ["SUSPECTS", cutoff] => :suspects(parse_time(cutoff))
    ["STATUS"] => :query(:status)
    [word, ..] if is_command(word) => fail Rejection.args
    else => fail Rejection.unknown
  }
}

fn is_command(word: Str) -> Bool {
  word is "START" | "RESIZE" | "STOP" | "WITHDRAW" | "RETIRE" | "CLOSE"
    or word is "STATEMENT" | "TOTALS" | "EVENT" | "SUSPECTS" | "STATUS"
}

fn parse_report(words: [Text], action: Action) -> Report {
  [_, customer, id, meter, resource, at, ..] = words else fail Rejection.args
  event = Event {
    meter: Meter.from_name(meter) else fail Rejection.bad,
    resource: parse_name(resource),
    at: parse_time(at),
    action,
  }

  Report { customer: parse_name(customer), id: parse_name(id), event }
}

fn parse_name(word: Str) -> Name { Name.of(word) else fail Rejection.bad }

fn parse_time(word: Str) -> EventTime { calendar.parse_second(word) else fail Rejection.bad }

fn parse_month(word: Str) -> YearMonth { YearMonth.parse(word) else fail Rejection.bad }

fn parse_units(word: Str) -> Units {
  number = word.parse_digits(10) else fail Rejection.bad
  Units.of(number) else fail Rejection.bad
}
