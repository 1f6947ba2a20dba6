// What expires, and when. The module `expiry` runs this in the background.
part of state

pub fn State.services_to_expire(self) -> List<Name> {
  @objectives.all().keys() + @removed.all().keys()
}

// Removes what a service has from before the rolling month. Returns false if it stopped after
// `batch_size` spans, and should be called again.
pub fn State.expire(edit self, service: Name, now: Second, batch_size: Size) -> Bool {
  claim if (old @logbook).is_valid() { @logbook.is_valid() }
  claim counts_only_new_seconds(old self, self)
  claim remembers_what_it_counted(old self, self)
  claim keeps_past_maintenance(old self, self, now)
  claim if (old @roster).is_valid() { @roster.is_valid() }
  claim keeps_past_duty(old self, self, now)
  claim only_reports_add_absence(old self, self)
  claim only_reports_add_past_duty(old self, self, now)
  claim keeps_repeats(old self, self, now)
  claim keeps_last_reports(old self, self, now)
  claim keeps_losses(old self, self, now)
  claim keeps_removals(old self, self, now)
  claim only_reports_move_clock_behind_end(old self, self, now)
  claim keeps_counts(old self, self, expiry_limit(old self, now))

  // The extra day is for a clock that's set back afterward.
  cutoff = window_start(@date_for_expiry(now), month + day)
  @history.forget_before(service, cutoff)
  @excused.forget_before(service, cutoff)

  // Counts go a whole hour at a time. A report has to stay in the logbook until its counts have
  // gone, or a repeat could add to them once the clock was set back.
  if @logbook.forget_before(service, hour_start(cutoff), batch_size) == batch_size { return false }
  if @roster.forget_absences(service, cutoff, batch_size) == batch_size { return false }

  @roster.expire_servers(service, cutoff)
  @roster.forget_removals(service, cutoff)
  var schedule = @schedule(service)
  schedule.forget_before(cutoff)
  if schedule != @schedule(service) { @schedules.put(service, schedule) }
  if not @objectives.has(service) { @forget_removed(service, cutoff) }
  true
}

// Expires the few rows that a service with an objective keeps for good, and at last its name.
fn State.forget_removed(edit self, service: Name, cutoff: Second) {
  @losses.forget_before(service, cutoff)
  @forget_report_ends(service, cutoff)
  if @schedule(service).windows.is_empty() { @schedules.remove(service) }
  if not @has_data(service) { @removed.remove(service) }
}

fn State.has_data(self, service: Name) -> Bool {
  @history.has_service(service)
    or @excused.has_service(service)
    or @schedules.has(service)
    or @logbook.has_service(service)
    or @roster.has_service(service)
    or @losses.has_service(service)
    or @has_report_ends(service)
}
