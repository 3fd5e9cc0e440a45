import ./helpers { november, october }
import ./protocol

fn parse_all(lines: [Str]) -> List<Report> {
  lines.map(line => {
    :report(report) = protocol.parse(line) else panic("that isn't a report")
    report
  })
}

fn october_basis(lines: [Str]) -> Basis {
  Basis {
    customer: "acme",
    month: october,
    since: october,
    horizon: calendar.period_of(october).until,
    reports: parse_all(lines),
    settled_count: 0,
    withdrawn: [],
    earlier: [],
  }
}

test "workers are traced to every span, and seats to those in use at the peak" {
  basis = october_basis([
    "START acme e1 workers web 2026-10-31T22:00:00Z 2",
    "RESIZE acme e2 workers web 2026-10-31T23:00:01Z 3",
    "STOP acme e3 workers web 2026-11-01T05:00:00Z",
    "START acme e4 seats ann 2026-10-01T09:00:00Z 1",
    "STOP acme e5 seats ann 2026-10-02T09:00:00Z",
    "START acme e6 seats team 2026-10-02T09:00:00Z 4",
    "START acme e7 seats bob 2026-09-15T09:00:00Z 1",
  ])

  expect draw_up(basis).text.lines() == [
    "usage acme 2026-10 workers hours=4.9997 seconds=17999",
    "  span web size=2 from=2026-10-31T22:00:00Z until=2026-10-31T23:00:01Z seconds=7202 began=e1 ended=e2",
    "  span web size=3 from=2026-10-31T23:00:01Z until=2026-11-01T00:00:00Z seconds=10797 began=e2 ended=",
    "usage acme 2026-10 seats peak=5",
    "  peak at=2026-10-02T09:00:00Z",
    "  span bob size=1 from=2026-10-01T00:00:00Z until=2026-11-01T00:00:00Z began=e7 ended=",
    "  span team size=4 from=2026-10-02T09:00:00Z until=2026-11-01T00:00:00Z began=e6 ended=",
  ]
}

test "a month with no usage has zeros, and nothing to trace" {
  expect draw_up(october_basis([])).text
    == "usage acme 2026-10 workers hours=0.0000 seconds=0\nusage acme 2026-10 seats peak=0\n"
}

// Returns the lines of November's statement, after October was billed from `timely` alone.
fn november_lines(timely: [Str], late: [Str]) -> List<Text> {
  closed = october_basis(timely)
  basis = Basis {
    ..closed,
    month: november,
    horizon: calendar.period_of(november).until,
    reports: closed.reports + parse_all(late),
    settled_count: timely.size,
    earlier: draw_up(closed).charges,
  }

  draw_up(basis).text.lines().map(line => Text(line))
}

test "a late stop is credited, and traced to the spans that it changed" {
  lines = november_lines(
    [
      "START acme e1 workers web 2026-10-31T20:00:00Z 2",
      "START acme e2 workers mail 2026-10-31T20:00:00Z 1",
    ],
    [
      "STOP acme e3 workers web 2026-10-31T23:00:00Z",
      "STOP acme e4 workers mail 2026-11-01T00:00:00Z",
    ],
  )

  expect lines == [
    "adjustment acme 2026-10 workers hours=-2.0000 seconds=-7200 was=43200 now=36000",
    "  late STOP acme e3 workers web 2026-10-31T23:00:00Z",
    "  removed web size=2 from=2026-10-31T20:00:00Z until=2026-11-01T00:00:00Z seconds=28800 began=e1 ended=",
    "  added web size=2 from=2026-10-31T20:00:00Z until=2026-10-31T23:00:00Z seconds=21600 began=e1 ended=e3",
    "usage acme 2026-11 workers hours=0.0000 seconds=0",
    "usage acme 2026-11 seats peak=0",
  ]
}

test "a late release that turns an overlap into a handover lowers the peak" {
  lines = november_lines(
    [
      "START acme e1 seats ann 2026-10-01T09:00:00Z 1",
      "START acme e2 seats bob 2026-10-02T09:00:00Z 1",
    ],
    ["STOP acme e3 seats ann 2026-10-02T09:00:00Z"],
  )

  expect lines[1..6] == [
    "adjustment acme 2026-10 seats peak=-1 was=2 now=1",
    "  late STOP acme e3 seats ann 2026-10-02T09:00:00Z",
    "  peak at=2026-10-01T09:00:00Z",
    "  span ann size=1 from=2026-10-01T09:00:00Z until=2026-10-02T09:00:00Z began=e1 ended=e3",
    "usage acme 2026-11 seats peak=1",
  ]
}

expect format_hours(-3) == "-0.0003"
expect format_hours(125_000) == "12.5000"
