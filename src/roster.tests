fn Roster.stints(self) -> List<(Int, Int)> {
  @servers_of("shop")[0].1.list.map(stint => (Int(stint.from), Int(stint.to)))
}

test "a server is on duty until it's retired, and again once it comes back" {
  var roster = Roster()
  expect roster.retire("shop", "web", 50) fails :unknown_server
  roster.enlist("shop", "web", 100)
  roster.retire("shop", "web", 200)
  roster.enlist("shop", "web", 300)
  expect roster.stints() == [(100, 200), (300, end_of_time)]
}

test "a late report doesn't bring a retired server back" {
  var roster = Roster()
  roster.enlist("shop", "web", 100)
  roster.retire("shop", "web", 200)
  for since in [195, 90] { roster.enlist("shop", "web", since) }

  expect roster.stints() == [(90, 200)]
}

test "one service's quota of servers doesn't affect its old servers or another service" {
  var roster = Roster()
  for i in 0..max_servers { roster.enlist("shop", "web-{i}", 100) }

  expect roster.enlist("shop", "one-more", 100) fails :full
  roster.enlist("shop", "web-0", 50)
  roster.enlist("shop-2", "one-more", 100)
}

test "a server that has had its quota of stints stays on duty" {
  var roster = Roster()
  for i in 1..max_stints {
    roster.enlist("shop", "web", 10 * i)
    roster.retire("shop", "web", 10 * i + 5)
  }

  roster.enlist("shop", "web", 10 * max_stints)
  expect roster.retire("shop", "web", 10 * max_stints + 5) fails :full
}
