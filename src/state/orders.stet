// What each of an admin's orders does.
part of state

// Adds a service, or changes its objective.
pub fn State.set_objective(edit self, service: Name, objective: Objective) {
  if not @objectives.has(service) and @objectives.size() >= max_services { fail Refusal.full }
  @objectives.put(service, objective)
  @removed.remove(service)
}

// Takes away a service's objective, and ends its duty and maintenance from now on. Its past is left
// to expire, or removing it and adding it again would erase its failures.
pub fn State.remove_service(edit self, service: Name, now: Second) {
  spec was = old self
  claim succeeds == (was.objectives.row(service) is not none)
  claim if succeeds {
    @objectives.row(service) is none
      and @removed.row(service) is not none
      and @roster.has_removal(service, now)
  }

  // **Its duty and maintenance end now,** and no earlier.
  claim if succeeds {
    every server: Name, at: Int {
      @roster.is_on_duty(service, server, at)
        == (at < now and was.roster.is_on_duty(service, server, at))
    }
  }

  claim if succeeds {
    every at: Int {
      @is_in_maintenance(service, at) == (at < now and was.is_in_maintenance(service, at))
    }
  }

  // **No count, report or loss is erased,** and nothing of another service's changes.
  claim identical(self, State {
    ..was,
    objectives: @objectives,
    schedules: @schedules,
    roster: @roster,
    removed: @removed,
  })

  claim @roster.only_applies_removal(was.roster, service)
  claim every other: Name {
    if other != service {
      @objectives.row(other) == was.objectives.row(other)
        and @schedules.row(other) == was.schedules.row(other)
        and @removed.row(other) == was.removed.row(other)
    }
  }

  _ = @objective(service)
  var schedule = @schedule(service)
  schedule.cancel_all(now)
  @schedules.put(service, schedule)
  @roster.apply_removal(service, now)
  @objectives.remove(service)
  @removed.put(service, ())
}

// A report does this too, so it's only needed to notice a server that never reports at all.
pub fn State.expect_server(edit self, service: Name, server: Name, now: Second) {
  _ = @objective(service)
  @roster.expect_on_order(service, server, now)
}

pub fn State.retire_server(edit self, service: Name, server: Name, now: Second) {
  _ = @objective(service)
  @roster.retire(service, server, now)
}

pub fn State.declare_maintenance(edit self, service: Name, span: Span, now: Second) -> Span {
  claim identical(@history, old @history)

  _ = @objective(service)
  var schedule = @schedule(service)
  declared = schedule.declare(span, now)
  @schedules.put(service, schedule)
  declared
}

pub fn State.cancel_maintenance(edit self, service: Name, span: Span, now: Second) -> Span {
  _ = @objective(service)
  var schedule = @schedule(service)
  canceled = schedule.cancel(span, now)
  @schedules.put(service, schedule)
  canceled
}
