// The requests that each service has had, minute by minute. Counts can only be added, until they
// expire.
import server/store
import ./budget { Counts }
import ./names { Name }
import ./timeline { hour, hour_start, minute, Second }

pub data Minute { start: Second, counts: Counts }

// A row is an hour and not a minute, so that a service's month is 720 rows to read and to load.
data Hour { minutes: [Counts; 60] = [Counts {}; 60] }

pub type History { hours: store.Table<(Name, Second), Hour> = store.Table() }

pub History is store.Tables

pub fn History.new() -> History { History {} }

// What has been counted in the minute that includes `at`.
pub spec fn History.counts_at(self, service: Name, at: Second) -> Counts {
  row = @hours.row((service, hour_start(at))) else return Counts {}
  row.minutes[at % hour / minute]
}

// Whether this is `was` with `counts` added to one minute of one service, and no other change.
pub spec fn History.has_added(
  self,
  was: History,
  service: Name,
  at: Second,
  counts: Counts,
) -> Bool {
  every other: Name, time: Second {
    (before, after) = (was.counts_at(other, time), @counts_at(other, time))
    if other == service and time / 60 == at / 60 {
      after.good == before.good + counts.good and after.bad == before.bad + counts.bad
    } else {
      after == before
    }
  }
}

pub spec fn History.has_more_than(self, was: History, service: Name, at: Second) -> Bool {
  (before, after) = (was.counts_at(service, at), @counts_at(service, at))
  after.good > before.good or after.bad > before.bad
}

pub fn History.add(edit self, service: Name, at: Second, counts: Counts) {
  claim @has_added(old self, service, at, counts)

  key = (service, hour_start(at))
  var row = @hours.get(key) else Hour {}
  index = at % hour / minute
  row.minutes[index] = row.minutes[index].plus(counts)
  @hours.put(key, row)
}

// Returns the minutes from `start` on that had any requests, oldest first. There's no end, so that
// setting the clock back can't hide a failure.
pub fn History.minutes_since(self, service: Name, start: Second) -> List<Minute> {
  var found = List<Minute>()
  for row in @hours.all().under(service).from((service, hour_start(start))) {
    (_, first_second) = row.key()
    for index, counts in row.value().minutes {
      at = first_second + index * minute
      if at >= start and counts.total() > 0 { found.push(Minute { start: at, counts }) }
    }
  }

  found
}

pub fn total_since(minutes: [Minute], start: Second) -> Counts {
  claim result.good == minutes.sum(it => if it.start >= start { it.counts.good } else { 0 })
  claim result.bad == minutes.sum(it => if it.start >= start { it.counts.bad } else { 0 })

  var total = Counts {}
  for each_minute in minutes {
    if each_minute.start >= start { total = total.plus(each_minute.counts) }
  }

  total
}

// Removes the hours that had ended by `cutoff`.
pub fn History.forget_before(edit self, service: Name, cutoff: Second) {
  claim every key: (Name, Second) {
    identical(@hours.row(key), (old @hours).row(key))
      or (@hours.row(key) is none and key.0 == service and key.1 + hour <= cutoff)
  }

  claim every at: Second {
    if at < hour_start(cutoff) { @counts_at(service, at) == Counts {} }
  }

  for key in @hours.keys_in(:under(service)) {
    if key.1 + hour <= cutoff { @hours.remove(key) }
  }
}

// Whether every failure that `before` has from `start` on is still here, in the same minute.
pub fn History.keeps_failures_of(self, before: History, start: Second) -> Bool {
  @hours.all_changes(
    before.hours,
    ((_, first_second), old_row, new_row) => match (old_row, new_row) {
      (none, _) => true
      (some(was), some(now)) => every i in 0..60 { now.minutes[i].bad >= was.minutes[i].bad }
      (some(_), none) => first_second + hour <= start
    },
  )
}
