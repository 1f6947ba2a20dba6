// How far the collector's clock can be believed, going by reports and by its own readings.
part of state

const vouching_time = 10 * minute  // How long a report shows that the clock isn't behind.

// ## What it's judged by

// Notes the end of a report that has just been counted or excused.
fn State.note_report_end(edit self, service: Name, end: Second, now: Second) {
  @expiry_guard = max(@expiry_guard, end)
  @vouching_ends.put(service, max(@vouching_end(service, now) else 0, end))
  @clock_behind_ends.put(service, end)
}

fn State.forget_report_ends(edit self, service: Name, cutoff: Second) {
  if @clock_behind_ends.get(service) is some(end) and end < cutoff {
    @clock_behind_ends.remove(service)
  }

  if @vouching_ends.get(service) is some(end) and end < cutoff { @vouching_ends.remove(service) }
}

fn State.has_report_ends(self, service: Name) -> Bool {
  @clock_behind_ends.has(service) or @vouching_ends.has(service)
}

pub fn State.observe_clock(edit self, now: Second, elapsed: Size) {
  @calendar.observe(now, elapsed)
}

// ## The three judgments

// The date has to have lasted, and a server's clock has to agree with it, or a wrong one would
// erase the month.
fn State.date_for_expiry(self, now: Second) -> Second {
  min(now, min(@calendar.trusted, @expiry_guard))
}

pub fn State.is_clock_behind(self, service: Name, now: Second) -> Bool {
  @clock_behind_ends.get(service) is some(end) and reports.is_too_far_ahead(end, now)
}

fn State.is_clock_vouched_for(self, service: Name, now: Second) -> Bool {
  @vouching_end(service, now) is some(end) and now - end <= vouching_time
}

// Returns none if that end is ahead of the clock, where it vouches for nothing.
fn State.vouching_end(self, service: Name, now: Second) -> Second? {
  // Data from an earlier version has no vouching ends.
  end = try (@vouching_ends.get(service) else @clock_behind_ends.get(service))
  if reports.is_too_far_ahead(end, now) { none } else { end }
}

// The claims' term for a service that vouches for the clock: its latest report ended from ten
// minutes ago to 30 seconds ahead.
spec fn State.is_reporting(self, service: Name, now: Second) -> Bool {
  (@vouching_ends.row(service) else @clock_behind_ends.row(service)) is some(end)
    and now - 600 <= end <= now + 30
}
