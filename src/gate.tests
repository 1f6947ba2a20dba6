import ./history { Minute }

fn with_counts(good: Int, bad: Int) -> Evidence {
  Evidence {
    target: 99,
    min_coverage: 95,
    counts: Counts { good, bad },
    spending: Spending([], 0),
    servers_on_duty: 1,
    coverage: Coverage { expected: 100 },
    recent_coverage: Coverage { expected: 100 },
    has_recent_loss: false,
    is_clock_behind: false,
  }
}

test "a deploy needs room for one more failure" {
  expect objections(with_counts(991, 9)) == []
  expect objections(with_counts(990, 10)) == [:exhausted]
  expect objections(with_counts(99, 0)) == [:exhausted]
  expect objections(with_counts(0, 0)) == [:no_requests]
}

test "a healthy budget isn't enough if too little is known" {
  healthy = with_counts(1_000, 0)
  patchy = Coverage { expected: 100, missing: 6 }
  expect objections(Evidence { ..healthy, servers_on_duty: 0 }) == [:no_servers]
  expect objections(Evidence { ..healthy, coverage: patchy }) == [:low_coverage]
  expect objections(Evidence { ..healthy, recent_coverage: patchy }) == [:silent]
}

test "lost reports and a clock that's behind come after silence, in that order" {
  evidence = Evidence {
    ..with_counts(1_000, 0),
    recent_coverage: Coverage { expected: 100, missing: 6 },
    has_recent_loss: true,
    is_clock_behind: true,
  }

  expect objections(evidence) == [:silent, :lost_reports, :clock_behind]
}

fn objections_after(bad_percent: Int) -> List<Objection> {
  counts = Counts { good: 100 - bad_percent, bad: bad_percent }
  spending = Spending([Minute { start: 0, counts }], 0)
  objections(Evidence { ..with_counts(1_000_000, bad_percent), spending })
}

test "a fast or a medium burn stops a deploy, and a slow one doesn't" {
  expect objections_after(each(6, 15)) == [:burning]
  expect objections_after(5) == []
}
