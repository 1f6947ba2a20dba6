// Why adding up a list of minutes gives the sum of what's stored.
part of history

// Whether `found` is `was`, followed by this hour's minutes from `start` on that had any requests.
spec fn Hour.is_listed_after(
  self,
  first_second: Second,
  start: Second,
  was: [Minute],
  found: [Minute],
) -> Bool {
  was.is_prefix_of(found)
    and is_in_order(found)
    and every i in was.size..found.size {
      it = found[i]
      max(start, first_second) <= it.start < first_second + 3600
        and it.counts == @minutes[it.start % 3600 / 60]
    }
    and every at: Second {
      if max(start, first_second) <= at < first_second + 3600
          and at % 60 == 0
          and @minutes[at % 3600 / 60] != Counts {} {
        any it in found { it.start == at }
      }
    }
}

// A minute is listed once at most.
proof fn one_minute(minutes: [Minute], at: Int, counts: Counts) {
  require is_in_order(minutes), at % 60 == 0
  require every it in minutes {
    if it.start == at { it.counts == counts }
  }

  claim good_between(minutes, at, at + 60)
    == if minutes.any(it => it.start == at) { counts.good } else { 0 }
  claim bad_between(minutes, at, at + 60)
    == if minutes.any(it => it.start == at) { counts.bad } else { 0 }

  if minutes.size > 0 { one_minute(minutes[..minutes.size - 1], at, counts) }
}

pub proof fn sums_join(minutes: [Minute], from: Int, middle: Int, to: Int) {
  require from <= middle <= to
  claim good_between(minutes, from, to)
    == good_between(minutes, from, middle) + good_between(minutes, middle, to)
  claim bad_between(minutes, from, to)
    == bad_between(minutes, from, middle) + bad_between(minutes, middle, to)
}

// `first` and `end` are the numbers of minutes.
proof fn sums_agree(
  history: History,
  minutes: [Minute],
  service: Name,
  start: Second,
  first: Int,
  end: Int,
) {
  require history.is_listed_by(minutes, service, start), start <= first * 60, first <= end
  decreases end - first
  claim good_between(minutes, first * 60, end * 60)
    == range_list(first, end).sum(n => history.counts_in_minute(service, n).good)
  claim bad_between(minutes, first * 60, end * 60)
    == range_list(first, end).sum(n => history.counts_in_minute(service, n).bad)

  if first < end {
    sums_agree(history, minutes, service, start, first, end - 1)
    sums_join(minutes, first * 60, (end - 1) * 60, end * 60)
    one_minute(minutes, (end - 1) * 60, history.counts_in_minute(service, end - 1))
  }
}

pub proof fn list_adds_up(history: History, minutes: [Minute], service: Name, start: Second) {
  require history.is_listed_by(minutes, service, start)
  claim every total: Counts, from: Int, to: Int {
    if start <= from <= to
        and from % 60 == 0
        and to % 60 == 0
        and is_sum(total, minutes, from, to) {
      history.adds_up_to(total, service, from, to)
    }
  } by {
    sums_agree(history, minutes, service, start, from / 60, to / 60)
  }
}
