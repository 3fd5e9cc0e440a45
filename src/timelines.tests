import ./events { Action }

type EarlySecond = Int where 0 <= it <= 5

// The rehearsal stops at the first shift that changes a quantity, which relies on this.
test "one withdrawal never both adds units and takes them away" (
  facts: List<(EarlySecond, Action)>,
) {
  var timeline = Timeline()
  for (at, action) in facts {
    timeline.add_withdrawable(Event { meter: :seats, resource: "web", at, action })
  }

  timeline.find_sizes()
  for _ in facts {
    shifts = timeline.withdraw_last()
    expect shifts.all(shift => shift.units >= 0) or shifts.all(shift => shift.units <= 0)
  }
}
