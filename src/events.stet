// What the service's systems report, and what staff take back.
import time { YearMonth }
import ./calendar { EventTime }

// The name of a customer, a resource or an event.
pub type Name = Text where is_name(it)

// A name has no space, comma or equals sign, which separate the parts of a reply.
fn is_name(text: Str) -> Bool {
  1 <= text.size <= 128
    and text.bytes.all(
      c => c is 'a'..='z' | 'A'..='Z' | '0'..='9' | '-' | '_' | '.' | ':' | '/' | '@'
    )
}

// How many workers or seats one resource has.
pub type Units = Int where 0 <= it <= 1_000_000

pub type Meter = workers | seats

pub type Action = start(Units) | resize(Units) | stop

// A resource is known by its customer, its meter and its name. An event's id is unique within its
// customer.
pub data Event { meter: Meter, resource: Name, at: EventTime, action: Action }

pub data Report { customer: Name, id: Name, event: Event }

// Returns the request that makes this report.
pub fn Report.line(self) -> Text {
  Event { meter, resource, at, action } = @event
  subject = "{@customer} {@id} {meter.name} {resource} {calendar.format_second(at)}"
  match action {
    :start(units) => "START {subject} {units}"
    :resize(units) => "RESIZE {subject} {units}"
    :stop => "STOP {subject}"
  }
}

// What a member of staff asks to withdraw, and why.
pub data WithdrawalRequest { customer: Name, id: Name, reason: Name }

// What's saved of a request that was carried out. It takes its event back for good.
pub data Withdrawal {
  open_month: YearMonth,  // The month that was open when it arrived, and from which it counts.
  staff: Text,            // The name on their token, which needn't be a Name.
  reason: Name,
}

pub fn Withdrawal.who_and_why(self) -> Text { "by={@staff} reason={@reason}" }
