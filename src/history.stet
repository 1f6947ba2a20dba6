// The requests that each service has had, minute by minute. Counts can only be added, until they
// expire.
part proofs/history

import server/store
import ./budget { Counts }
import ./names { Name }
import ./timeline { end_of_time, hour, hour_start, minute, Second }

pub data Minute { start: Second, counts: Counts }

// A row is an hour and not a minute, so that a service's month is 720 rows to read and to load.
data Hour { minutes: [Counts; 60] = [Counts {}; 60] }

pub type History { hours: store.Table<(Name, Second), Hour> = store.Table() }

pub History is store.Tables

pub fn History.new() -> History { History {} }

// What has been counted in the minute that includes `at`.
pub spec fn History.counts_at(self, service: Name, at: Second) -> Counts {
  row = @hours.row((service, hour_start(at))) else return Counts {}
  row.minutes[at % hour / minute]
}

// Whether this is `was` with `counts` added to one minute of one service, and no other change.
pub spec fn History.has_added(
  self,
  was: History,
  service: Name,
  at: Second,
  counts: Counts,
) -> Bool {
  every other: Name, time: Second {
    (before, after) = (was.counts_at(other, time), @counts_at(other, time))
    if other == service and time / 60 == at / 60 {
      after.good == before.good + counts.good and after.bad == before.bad + counts.bad
    } else {
      after == before
    }
  }
}

pub spec fn History.has_more_than(self, was: History, service: Name, at: Second) -> Bool {
  (before, after) = (was.counts_at(service, at), @counts_at(service, at))
  after.good > before.good or after.bad > before.bad
}

pub fn History.add(edit self, service: Name, at: Second, counts: Counts) {
  claim @has_added(old self, service, at, counts)

  key = (service, hour_start(at))
  var row = @hours.get(key) else Hour {}
  index = at % hour / minute
  row.minutes[index] = row.minutes[index].plus(counts)
  @hours.put(key, row)
}

// Whether `total` is the sum of what's stored for each minute from `from` up to `to`.
pub spec fn History.adds_up_to(self, total: Counts, service: Name, from: Int, to: Int) -> Bool {
  total.good == range_list(from / 60, to / 60).sum(n => @counts_in_minute(service, n).good)
    and total.bad == range_list(from / 60, to / 60).sum(n => @counts_in_minute(service, n).bad)
}

// The same, for every minute from `start` on.
pub spec fn History.has_total(self, total: Counts, service: Name, start: Int) -> Bool {
  @adds_up_to(total, service, start, end_of_time + 60)
}

spec fn History.counts_in_minute(self, service: Name, number: Int) -> Counts {
  if 0 <= number * 60 <= end_of_time { @counts_at(service, number * 60) } else { Counts {} }
}

// Whether these are the stored minutes from `start` on that had any requests, oldest first.
pub spec fn History.is_listed_by(self, minutes: [Minute], service: Name, start: Second) -> Bool {
  is_in_order(minutes)
    and every it in minutes {
      it.start >= start and it.counts == @counts_at(service, it.start)
    }
    and every at: Second {
      if at >= start and at % 60 == 0 and @counts_at(service, at) != Counts {} {
        any it in minutes { it.start == at }
      }
    }
}

pub spec fn is_in_order(minutes: [Minute]) -> Bool {
  every it in minutes { it.start % 60 == 0 } and every j in 0..minutes.size {
    every i in 0..j { minutes[i].start < minutes[j].start }
  }
}

// Returns the minutes from `start` on that had any requests, oldest first. There's no end, so that
// setting the clock back can't hide a failure.
pub fn History.minutes_since(self, service: Name, start: Second) -> List<Minute> {
  claim @is_listed_by(result, service, start)

  var found = List<Minute>()
  for row in @hours.all().under(service).from((service, hour_start(start))) {
    invariant is_in_order(found)
    invariant every it in found {
      it.start >= start and it.counts == @counts_at(service, it.start)
    }

    invariant every it in found {
      every first: Second {
        if _rest.rows_left().get((service, first)) is not none { hour_start(it.start) < first }
      }
    }

    invariant every at: Second {
      if at >= start
          and at % 60 == 0
          and @counts_at(service, at) != Counts {}
          and _rest.rows_left().get((service, hour_start(at))) is none {
        any it in found { it.start == at }
      }
    }

    (_, first_second) = row.key()
    if first_second % hour != 0 { panic("a stored hour doesn't begin on the hour") }
    row.value().list_minutes(first_second, start, edit found)
  }

  found
}

fn Hour.list_minutes(self, first_second: Second, start: Second, edit found: List<Minute>) {
  proved require first_second % hour == 0 and is_in_order(found)
  proved require every it in found { it.start < first_second }
  claim @is_listed_after(first_second, start, old found, found)

  for index, counts in @minutes {
    at = first_second + index * minute
    if at >= start and counts.total() > 0 { found.push(Minute { start: at, counts }) }
  }
}

// Whether `total` is the sum of those of the minutes that begin from `from` up to `to`.
pub spec fn is_sum(total: Counts, minutes: [Minute], from: Int, to: Int) -> Bool {
  total.good == good_between(minutes, from, to) and total.bad == bad_between(minutes, from, to)
}

pub spec fn good_between(minutes: [Minute], from: Int, to: Int) -> Int {
  minutes.sum(it => if from <= it.start < to { it.counts.good } else { 0 })
}

pub spec fn bad_between(minutes: [Minute], from: Int, to: Int) -> Int {
  minutes.sum(it => if from <= it.start < to { it.counts.bad } else { 0 })
}

pub fn total_since(minutes: [Minute], start: Second) -> Counts {
  claim is_sum(result, minutes, start, end_of_time + 60)

  var total = Counts {}
  for each_minute in minutes {
    if each_minute.start >= start { total = total.plus(each_minute.counts) }
  }

  total
}

pub fn History.has_service(self, service: Name) -> Bool { @hours.count_under(service) > 0 }

// Removes the hours that had ended by `cutoff`.
pub fn History.forget_before(edit self, service: Name, cutoff: Second) {
  claim every key: (Name, Second) {
    identical(@hours.row(key), (old @hours).row(key))
      or (@hours.row(key) is none and key.0 == service and key.1 + hour <= cutoff)
  }

  claim every at: Second {
    if at < hour_start(cutoff) { @counts_at(service, at) == Counts {} }
  }

  for key in @hours.keys_in(:under(service)) {
    if key.1 + hour <= cutoff { @hours.remove(key) }
  }
}

// Whether every failure that `before` has from `start` on is still here, in the same minute.
pub fn History.keeps_failures_of(self, before: History, start: Second) -> Bool {
  @hours.all_changes(
    before.hours,
    ((_, first_second), old_row, new_row) => match (old_row, new_row) {
      (none, _) => true
      (some(was), some(now)) => every i in 0..60 { now.minutes[i].bad >= was.minutes[i].bad }
      (some(_), none) => first_second + hour <= start
    },
  )
}
