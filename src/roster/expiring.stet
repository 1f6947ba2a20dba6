// What expires from the roster.
part of roster

// Removes up to `limit` of the absences that had ended by `cutoff`, and returns how many.
pub fn Roster.forget_absences(edit self, service: Name, cutoff: Second, limit: Size) -> Size {
  claim if (old self).is_valid() { @is_valid() }
  claim @adds_no_absence(old self) and @lacks_only_duty_before(old self, cutoff)

  ended = span_rows.ended_by(@absences, service, cutoff, limit)
  for (_, server, from) in ended {
    invariant @adds_no_absence(old self) and @lacks_only_duty_before(old self, cutoff)
    invariant every key: (Name, Name, Second) {
      @absences.row(key) is none or @absences.row(key) == (old @absences).row(key)
    }

    // The stint that it interrupted mustn't take its place.
    if @duties.get((service, server)) is some(duty)
        and duty.list.any(stint => stint.from < cutoff) {
      @duties.put((service, server), duty.minus(Spans.between(0, cutoff)))
    }

    @absences.remove((service, server, from))
  }

  ended.size
}

// Removes the stints that had ended by `cutoff`, and frees the place of each server that had left
// for good by then.
pub fn Roster.expire_servers(edit self, service: Name, cutoff: Second) {
  claim if (old self).is_valid() { @is_valid() }
  claim @adds_no_absence(old self) and @lacks_only_duty_before(old self, cutoff)

  for (_, server) in @duties.keys_in(:under(service)) { @expire_server(service, server, cutoff) }
}

fn Roster.expire_server(edit self, service: Name, server: Name, cutoff: Second) {
  claim if (old self).is_valid() { @is_valid() }
  claim @adds_no_absence(old self) and @lacks_only_duty_before(old self, cutoff)

  duty = @duties.get((service, server)) else return
  kept = duty.without_ended(cutoff)
  has_left = match span_rows.last_starting_by(@absences, service, server, end_of_time) {
    some(last) => last.from <= cutoff and kept.minus(Spans.between(0, last.to)).is_empty()
    none => kept.is_empty()
  }

  if has_left and @retired_after(service, server, cutoff) is none {
    @free_place(service, server)
  } else if kept != duty {
    @duties.put((service, server), kept)
  }
}

// Forgets a server altogether, so that it no longer counts toward its service's quota.
fn Roster.free_place(edit self, service: Name, server: Name) {
  @duties.remove((service, server))
  @retirements.remove((service, server))
  @sightings.remove((service, server))
  @final_sign_offs.remove((service, server))
  span_rows.cut_short(edit @absences, service, server, 0, latest_start: end_of_time)
}

pub fn Roster.forget_removals(edit self, service: Name, cutoff: Second) {
  claim identical(self, Roster { ..old self, removals: @removals })
  claim every name: Name, at: Second {
    if at >= cutoff { @has_removal(name, at) == (old self).has_removal(name, at) }
  }

  for key in @removals.keys_in(:under(service)) {
    if key.1 < cutoff { @removals.remove(key) }
  }
}

pub fn Roster.has_service(self, service: Name) -> Bool {
  @duties.count_under(service) > 0
    or @retirements.count_under(service) > 0
    or @removals.count_under(service) > 0
    or @absences.count_under(service) > 0
    or @sightings.count_under(service) > 0
    or @final_sign_offs.count_under(service) > 0
}
