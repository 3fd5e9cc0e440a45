import ./helpers { november, october, send, start_web, state_after }

const stop_at_midnight = "STOP acme e2 workers web 2026-11-01T00:00:00Z"

test "usage counts as billed from when its month begins to close" {
  var state = state_after([start_web, stop_at_midnight])
  expect not state.review("acme", [], helpers.now).verdict.is_billed
  state.begin_closing(october, helpers.now)
  expect state.review("acme", [], helpers.now).verdict.is_billed
  expect send(edit state, "CLOSE 2026-10") == "OK closed"
  expect state.review("acme", [], helpers.now).verdict.is_billed
}

test "a review can leave out an event that's about to be withdrawn" {
  id: Name = each("e1", "e2")
  review =
    state_after([start_web, stop_at_midnight, "CLOSE 2026-10"]).review("acme", [id], helpers.now)
  expect not review.verdict.is_billed
  expect review.verdict.is_running == (id == "e2")
}

test "a withdrawal brings a retired customer back just if it leaves something to bill" {
  stray = "STOP acme e3 seats ann 2026-10-15T00:00:00Z"
  var state = state_after([start_web, stop_at_midnight, stray, "CLOSE 2026-10"])
  state.customers.put("acme", Customer { since: october, retired_from: november })

  id = each("e1", "e2", "e3")
  expect send(edit state, "WITHDRAW acme {id} x") == "OK withdrawn"
  expect state.is_retired("acme") == (id == "e3")
}

fn reviews_of(state: State, without: [Name]) -> Reviews {
  Map.of_pairs([(Name("acme"), state.review("acme", without, helpers.now))])
}

test "a withdrawal doesn't trust a review of another event, or from before another withdrawal" {
  // Either stop can go, but not both.
  var state = state_after([
    start_web,
    stop_at_midnight,
    stop_at_midnight.replace("e2", "e3"),
    "CLOSE 2026-10",
  ])
  state.customers.put("acme", Customer { since: october, retired_from: november })
  first = reviews_of(state, ["e2"])
  second = reviews_of(state, ["e3"])

  expect state.withdraw_all([typo("e1")], "ann", first) is :needs_reviews(_)
  expect state.withdraw_all([typo("e2"), typo("e3")], "ann", first) is :needs_reviews(_)
  expect state.withdraw_all([typo("e2")], "ann", first) == :done([:withdrawn])
  expect state.withdraw_all([typo("e3")], "ann", second) is :needs_reviews(_)
  expect state.is_retired("acme") and state.withdrawal("acme", "e3") is none
}

test "a review can't retire a customer once they've had another event or withdrawal" {
  (line, is_own) = each(
    ("START acme e3 seats ann 2026-10-15T00:00:00Z 1", true),
    ("WITHDRAW acme e2 x", true),
    ("START acme2 e3 seats ann 2026-10-15T00:00:00Z 1", false),
  )
  var state = state_after([start_web, stop_at_midnight, "CLOSE 2026-10"])
  reviews = reviews_of(state, [])
  expect send(edit state, line).starts_with("OK")
  if is_own {
    expect state.retire("acme", reviews) fails Rejection.active
  } else {
    expect state.retire("acme", reviews) == :done(:retired)
  }

  expect state.is_retired("acme") == not is_own
}

test "a close puts a review out of date, but doesn't make its customer count as in use" {
  var state = state_after([start_web, stop_at_midnight, "CLOSE 2026-10"])
  reviews = reviews_of(state, [])
  state.begin_closing(november, helpers.now)
  expect state.retire("acme", reviews) is :needs_reviews(_)
  expect send(edit state, "RETIRE acme") == "OK retired"
}
