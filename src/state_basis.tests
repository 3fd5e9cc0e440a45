import ./helpers { december, november, october }

test "events that were saved without a position come first, by month and then by id" {
  var state = in_november()
  for (id, open_month) in [("z", october), ("c", november), ("b", november)] {
    state.events.insert(("acme", id), Arrival { event: stop, open_month })
  }

  _ = state.record(Report { customer: "acme", id: "a", event: stop })
  state.begin_closing(november, calendar.period_of(november).until)
  for id in ["a", "b", "c", "z"] { _ = state.save_withdrawal(typo(id), "ann") }

  expect state.newly_withdrawn("acme", december).map(each => each.report.id) == ["z", "b", "c", "a"]
}
