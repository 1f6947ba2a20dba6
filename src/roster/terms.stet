// The terms of the claims about the roster. None of this is ever run.
part of roster

// ## What a roster says

pub spec fn Roster.is_valid(self) -> Bool { span_rows.are_apart(@absences) }

pub spec fn Roster.is_on_duty(self, service: Name, server: Name, at: Int) -> Bool {
  @duties.row((service, server)) is some(duty)
    and duty.has(at)
    and not @is_absent(service, server, at)
}

pub spec fn Roster.is_absent(self, service: Name, server: Name, at: Int) -> Bool {
  span_rows.has(@absences, service, server, at)
}

spec fn Roster.is_gone_from(self, service: Name, server: Name, start: Second) -> Bool {
  every at: Second {
    if at >= start { not @is_on_duty(service, server, at) }
  }
}

pub spec fn Roster.has_sighting_since(self, service: Name, server: Name, at: Second) -> Bool {
  @sightings.row((service, server)) is some(seen_at) and seen_at >= at
}

pub spec fn Roster.has_removal(self, service: Name, at: Second) -> Bool {
  @removals.row((service, at)) is not none
}

// Whether no retirement, sign-off or removal is known after `start` for a server.
pub spec fn Roster.has_not_left_since(self, service: Name, server: Name, start: Second) -> Bool {
  not @was_retired_after(service, server, start) and every at: Second {
    if at > start {
      not @has_removal(service, at) and not @is_absent(service, server, at)
    }
  }
}

pub spec fn Roster.has_room_for(self, service: Name, server: Name) -> Bool {
  @duties.row((service, server)) is not none or @duties.count_in(:under(service)) < 10_000
}

// Whether these are a service's servers, each of them once.
pub spec fn Roster.is_listed_by(self, servers: [Name], service: Name) -> Bool {
  servers.all_distinct(server => server) and every server: Name {
    servers.has(server) == (@duties.row((service, server)) is not none)
  }
}

// ## How it compares with `was`, the roster before a change

// Whether this is `was`, but for more time on duty for one server, from `since` on.
pub spec fn Roster.only_adds_duty(
  self,
  was: Roster,
  service: Name,
  server: Name,
  since: Second,
) -> Bool {
  every other_service: Name, other_server: Name, at: Int {
    if @is_on_duty(other_service, other_server, at)
        != was.is_on_duty(other_service, other_server, at) {
      other_service == service
        and other_server == server
        and at >= since
        and @is_on_duty(service, server, at)
    }
  }
}

pub spec fn Roster.adds_no_absence(self, was: Roster) -> Bool {
  every service: Name, server: Name, at: Int {
    if @is_absent(service, server, at) { was.is_absent(service, server, at) }
  }
}

// Whether a server is still absent for all the time that it had signed off for after `start`.
pub spec fn Roster.keeps_signed_off(
  self,
  was: Roster,
  service: Name,
  server: Name,
  start: Second,
) -> Bool {
  every from: Second, at: Int {
    if was.absences.row((service, server, from)) is some(to) and start < from <= at < to {
      @is_absent(service, server, at)
    }
  }
}

// Whether a server is still gone, if `was` had it retired for good at some time after `at`.
pub spec fn Roster.keeps_retired(
  self,
  was: Roster,
  service: Name,
  server: Name,
  at: Second,
) -> Bool {
  if was.retirements.row((service, server)) is some(retired_at)
      and at < retired_at
      and was.is_gone_from(service, server, retired_at) {
    @is_gone_from(service, server, retired_at)
  }
}

// Whether a server has gained no duty from any of its service's removals after `start` on.
pub spec fn Roster.keeps_removed(
  self,
  was: Roster,
  service: Name,
  server: Name,
  start: Second,
) -> Bool {
  every removal: Second, at: Int {
    if was.has_removal(service, removal)
        and start < removal <= at
        and @is_on_duty(service, server, at) {
      was.is_on_duty(service, server, at)
    }
  }
}

// Whether this is `was`, but for the stints, retirements and new removals of one service.
pub spec fn Roster.only_applies_removal(self, was: Roster, service: Name) -> Bool {
  identical(self, Roster { ..was, duties: @duties, retirements: @retirements, removals: @removals })
    and every name: Name, at: Second {
      @has_removal(name, at) == was.has_removal(name, at)
        or (name == service and @has_removal(name, at))
    }
    and every key: (Name, Name) {
      if key.0 != service {
        @duties.row(key) == was.duties.row(key)
          and @retirements.row(key) == was.retirements.row(key)
      }
    }
}

spec fn Roster.lacks_only_duty_before(self, was: Roster, cutoff: Second) -> Bool {
  every service: Name, server: Name, at: Second {
    if @is_on_duty(service, server, at) != was.is_on_duty(service, server, at) {
      at < cutoff and was.is_on_duty(service, server, at)
    }
  }
}
