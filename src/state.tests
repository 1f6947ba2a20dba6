test "at the quota of services, a new one is refused and an old one can still be changed" {
  var state = State {}
  for i in 0..max_services { state.set_objective("service-{i}", Objective { target: 99 }) }

  expect state.set_objective("one-more", Objective { target: 99 }) fails :full
  state.set_objective("service-0", Objective { target: 99.5 })
  expect state.objectives.get("service-0")?.target == 99.5
}
