import ./helpers { october, send }

test "a mark finds the events that stood when it was made, whatever has been done since" (
  before: List<Step>,
  after: List<Step>,
) {
  var state = in_november()
  state.events.insert(("acme", "old"), Arrival { event: stop, open_month: october })
  take_steps(edit state, before)
  (mark, stood) = (state.mark(), ["acme", "bolt"].map(name => state.standing_reports(name)))
  take_steps(edit state, after)
  for index, name in ["acme", "bolt"] {
    expect state.reports_at(name, mark) == stood[index].sorted_by(report => report.id[..])
  }
}

data Step { is_acme: Bool, number: StepNumber, is_withdrawal: Bool }
type StepNumber = Int where 0 <= it <= 3

fn take_steps(edit state: State, steps: [Step]) {
  for step in steps {
    subject = "{if step.is_acme { "acme" } else { "bolt" }} e{step.number}"
    _ = send(
      edit state,
      if step.is_withdrawal {
        "WITHDRAW {subject} x"
      } else {
        "STOP {subject} seats ann 2026-10-15T00:00:00Z"
      },
    )
  }
}
