fn Roster.stints(self) -> List<(Int, Int)> {
  @servers_of("shop")[0].1.list.map(stint => (Int(stint.from), Int(stint.to)))
}

test "a server is on duty until it's retired, and again once it comes back" {
  var roster = Roster()
  expect roster.retire("shop", "web", 50) fails :unknown_server
  roster.expect_on_report("shop", "web", 100)
  roster.retire("shop", "web", 200)
  roster.expect_on_report("shop", "web", 300)
  expect roster.stints() == [(100, 200), (300, end_of_time)]
}

test "a late report doesn't bring a retired server back" {
  var roster = Roster()
  roster.expect_on_report("shop", "web", 100)
  roster.retire("shop", "web", 200)
  for since in [195, 90] { roster.expect_on_report("shop", "web", since) }

  expect roster.stints() == [(90, 200)]
}

test "one service's quota of servers doesn't affect its old servers or another service" {
  var roster = Roster()
  for i in 0..max_servers { roster.expect_on_report("shop", "web-{i}", 100) }

  expect roster.expect_on_report("shop", "one-more", 100) fails :full
  expect roster.expect_on_order("shop", "one-more", 100) fails :full
  roster.expect_on_report("shop", "web-0", 50)
  roster.expect_on_report("shop-2", "one-more", 100)
}

test "a server that has had its quota of stints stays on duty" {
  var roster = Roster()
  for i in 1..max_stints {
    roster.expect_on_report("shop", "web", 10 * i)
    roster.retire("shop", "web", 10 * i + 5)
  }

  roster.expect_on_report("shop", "web", 10 * max_stints)
  expect roster.retire("shop", "web", 10 * max_stints + 5) fails :full
}

test "a removal retires a service's servers whatever their quotas" {
  var roster = Roster()
  for i in 1..=max_stints + 1 {
    roster.expect_on_report("shop", "web", 10 * i)
    roster.apply_removal("shop", 10 * i + 5)
  }

  expect roster.stints() == List.filled_by(max_stints + 1, i => (10 * i + 10, 10 * i + 15))
}

test "a second removal doesn't make a service's servers hold their places for longer" {
  var roster = Roster()
  for server in ["running", "signed-off"] { roster.expect_on_order("shop", server, 100) }
  roster.sign_off("shop", "signed-off", 150, none)
  for now in [200, 400] { roster.apply_removal("shop", now) }

  roster.expire_servers("shop", 199)
  expect roster.duties.size() == 2
  roster.expire_servers("shop", 200)
  expect roster.duties.size() == 0
}

test "a late report doesn't bring back a server that was off duty when it was retired" {
  var roster = Roster()
  roster.expect_on_report("shop", "web", 100)
  for now in [200, 400] { roster.retire("shop", "web", now) }
  roster.expect_on_report("shop", "web", 300)
  expect roster.stints() == [(100, 200), (300, 400)]
}

test "a late report doesn't bring back a server that was retired before its first second" {
  var roster = Roster()
  roster.expect_on_report("shop", "web", each(100, 120))  // Its clock may be ahead.
  roster.retire("shop", "web", 100)
  roster.expire_servers("shop", 99)
  roster.expect_on_report("shop", "web", 95)
  expect roster.stints() == [(95, 100)]
}

test "a server that's expected again stays on duty, even if the clock has been set back" {
  var roster = Roster()
  roster.expect_on_order("shop", "web", 100)
  roster.retire("shop", "web", 200)
  roster.expect_on_order("shop", "web", 150)
  expect roster.stints() == [(100, end_of_time)]
}

test "a server is forgotten once its last retirement has expired" {
  var roster = Roster()
  roster.expect_on_order("shop", "web", 100)
  for now in [200, 400] { roster.retire("shop", "web", now) }
  roster.expire_servers("shop", 399)
  expect roster.stints() == []

  roster.expire_servers("shop", 400)
  expect roster.duties.size() == 0 and roster.retirements.size() == 0
}

test "a server that signs off between its retirements still has all 999 of them" {
  var roster = Roster()
  for i in 1..=999 {
    roster.expect_on_report("shop", "web", 10 * i)
    roster.sign_off("shop", "web", 10 * i + 1, none)
    roster.expect_on_report("shop", "web", 10 * i + 2)
    roster.retire("shop", "web", 10 * i + 5)
  }

  roster.expect_on_report("shop", "web", 10_000)
  expect roster.retire("shop", "web", 10_005) fails :full
}

test "a server that has signed off keeps its place for as long as one that was retired then" {
  var roster = Roster()
  for server in ["retired", "signed-off"] { roster.expect_on_order("shop", server, 100) }
  roster.retire("shop", "retired", 200)
  roster.sign_off("shop", "signed-off", 200, none)
  if each(false, true) { roster.retire("shop", "signed-off", 190) }

  roster.expire_servers("shop", 199)
  expect roster.duties.size() == 2
  roster.expire_servers("shop", 200)
  expect roster.duties.size() == 0 and roster.absences.size() == 0 and roster.sightings.size() == 0
}

test "old absences are removed in batches, and none turns into time on duty" {
  var roster = Roster()
  for from in 100..=500 by 100 {
    roster.expect_on_report("shop", "job", from)
    roster.sign_off("shop", "job", from + 10, none)
  }

  for removed in [2, 1] {
    expect roster.forget_absences("shop", 450, limit: 2) == removed
    expect roster.stints() == [(500, 510)]
  }

  roster.expire_servers("shop", 450)
  expect roster.stints() == [(500, 510)] and roster.absences.size() == 2
}
