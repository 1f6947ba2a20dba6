// The latest reports that were thrown away. Coverage may not show them, so CHECK has to.
import server/store
import ./names { Name }
import ./refusal { Refusal }
import ./reports { Report }
import ./timeline { minute, month, Second, window_start }

const denial_time = 10 * minute  // How long a loss stops deploys.

pub type Reason = conflict | full | overlap | too_long

pub table reason_for(refusal: Refusal) -> Reason? {
  :conflict => :conflict
  :full     => :full
  :overlap  => :overlap
  :too_long => :too_long
  else      => none
}

pub data Loss { server: Name, at: Second }

pub fn Loss.is_recent(self, now: Second) -> Bool { now - @at < denial_time }

// A row's key is a service and a reason's name. They only expire if the service has been removed.
pub type Losses { latest: store.Table<(Name, Text), Loss> = store.Table() }

pub Losses is store.Tables

pub fn Losses.new() -> Losses { Losses {} }

pub spec fn Losses.kept(self, service: Name, reason: Reason) -> Loss? {
  @latest.row((service, reason.name))
}

// Whether this is `was` after one more loss. That takes the place of the one for its service and
// reason, unless that one is dated as late or later, and at most 30 seconds ahead.
pub spec fn Losses.has_added(
  self,
  was: Losses,
  report: Report,
  reason: Reason,
  now: Second,
) -> Bool {
  date = min(report.span.to, now)
  is_outdated = was.kept(report.service, reason) is some(kept) and date <= kept.at <= now + 30
  every service: Name, other: Reason {
    if service == report.service and other == reason and not is_outdated {
      @kept(service, other) is some(loss) and loss.server == report.server and loss.at == date
    } else {
      @kept(service, other) == was.kept(service, other)
    }
  }
}

pub fn Losses.add(edit self, report: Report, reason: Reason, now: Second) {
  claim @has_added(old self, report, reason, now)

  loss = Loss { server: report.server, at: min(report.span.to, now) }
  if @unless_ahead(report.service, reason, now) is some(kept) and kept.at >= loss.at { return }
  @latest.put((report.service, reason.name), loss)
}

// Returns those that are dated within the month, in the order of their reasons.
pub fn Losses.this_month(self, service: Name, now: Second) -> List<(Reason, Loss)> {
  claim @is_listed_by(result, service, now)

  Reason.all.filter_map(reason => {
    loss = try @unless_ahead(service, reason, now)
    if loss.at >= window_start(now, month) { (reason, loss) } else { none }
  })
}

// Whether these are the kept losses that are dated from the month's start to 30 seconds ahead.
pub spec fn Losses.is_listed_by(
  self,
  listed: [(Reason, Loss)],
  service: Name,
  now: Second,
) -> Bool {
  start = timeline.minutes_ago(now, 30 * 24 * 60)
  every (reason, loss) in listed {
    @kept(service, reason) == loss and start <= loss.at <= now + 30
  }
    and every reason: Reason {
      if @kept(service, reason) is some(loss) and start <= loss.at <= now + 30 {
        listed.has((reason, loss))
      }
    }
}

// Whether a kept loss is less than 600 seconds old, and dated at most 30 seconds ahead.
pub spec fn Losses.has_recent(self, service: Name, now: Second) -> Bool {
  any reason: Reason {
    @kept(service, reason) is some(loss) and now - 600 < loss.at <= now + 30
  }
}

pub fn Losses.has_service(self, service: Name) -> Bool { @latest.count_under(service) > 0 }

pub fn Losses.forget_before(edit self, service: Name, cutoff: Second) {
  claim every other: Name, reason: Reason {
    @kept(other, reason) == (old self).kept(other, reason)
      or (@kept(other, reason) is none
        and other == service
        and (old self).kept(other, reason) is some(loss)
        and loss.at < cutoff)
  }

  for key in @latest.keys_in(:under(service)) {
    if @latest.get(key) is some(loss) and loss.at < cutoff { @latest.remove(key) }
  }
}

// A loss that was saved under a date far in the future would otherwise stop deploys until then.
fn Losses.unless_ahead(self, service: Name, reason: Reason, now: Second) -> Loss? {
  loss = try @latest.get((service, reason.name))
  if reports.is_too_far_ahead(loss.at, now) { none } else { loss }
}
