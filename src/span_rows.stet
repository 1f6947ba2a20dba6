// A set of seconds for each server, with a row for each span. Unlike a stored `Spans`, it needs no
// quota, since a change only touches a few rows.
import server/store
import ./names { Name }
import ./spans { Spans }
import ./timeline { end_of_time, Second, Span }

// A row's key is a service, a server and a span's start, and its value is that span's end.
pub type Rows = store.Table<(Name, Name, Second), Second>

pub spec fn has(rows: Rows, service: Name, server: Name, at: Int) -> Bool {
  any from: Second {
    rows.row((service, server, from)) is some(to) and from <= at < to
  }
}

// No span is empty, and a server's spans neither overlap nor touch.
pub spec fn are_apart(rows: Rows) -> Bool {
  every service: Name, server: Name, from: Second {
    if rows.row((service, server, from)) is some(to) {
      from < to and every later: Second {
        if from < later <= to { rows.row((service, server, later)) is none }
      }
    }
  }
}

pub fn last_starting_before(rows: Rows, service: Name, server: Name, at: Second) -> Span? {
  claim if result is some(last) {
    last.from < at and rows.row((service, server, last.from)) == last.to
  }

  claim every from: Second {
    if from < at and rows.row((service, server, from)) is not none {
      result is some(last) and from <= last.from
    }
  }

  prove every from: Second {
    bound(service, server, at).follows((service, server, from)) == (from < at)
  } by {
    keys_go_by_time(service, server, from, at)
  }

  found = rows.all().under((service, server)).before(bound(service, server, at)).reversed().limit(1)
  ((_, _, from), to) = try found.to_list().first()
  Span { from, to }
}

pub fn first_start_from(rows: Rows, service: Name, server: Name, at: Second) -> Second? {
  claim if result is some(first) {
    first >= at and rows.row((service, server, first)) is not none
  }

  claim every from: Second {
    if from >= at and rows.row((service, server, from)) is not none {
      result is some(first) and first <= from
    }
  }

  prove every from: Second {
    bound(service, server, at).follows((service, server, from)) == (from < at)
  } by {
    keys_go_by_time(service, server, from, at)
  }

  found = rows.all().under((service, server)).from(bound(service, server, at)).limit(1)
  ((_, _, from), _) = try found.to_list().first()
  from
}

// The prover only sees how a key of three parts is ordered if a lemma tells it, and the lemma needs
// this to name the same bound as the code.
fn bound(service: Name, server: Name, at: Second) -> store.Prefix<(Name, Name, Second)> {
  (service, server, at)
}

proof fn keys_go_by_time(service: Name, server: Name, from: Second, at: Second) {
  claim bound(service, server, at).follows((service, server, from)) == (from < at)
}

pub fn last_starting_by(rows: Rows, service: Name, server: Name, at: Second) -> Span? {
  // No span starts at the end of time.
  last_starting_before(rows, service, server, min(at + 1, end_of_time))
}

pub fn span_at(rows: Rows, service: Name, server: Name, at: Second) -> Span? {
  claim if result is some(found) {
    found.has(at) and rows.row((service, server, found.from)) == found.to
  }

  claim if are_apart(rows) and result is none { not has(rows, service, server, at) }

  span = try last_starting_by(rows, service, server, at)
  if at < span.to { span } else { none }
}

pub fn spans_of(rows: Rows, service: Name, server: Name) -> Spans {
  claim every at: Int { result.has(at) == has(rows, service, server, at) }

  var spans = Spans()
  for row in rows.all().under((service, server)) {
    invariant every at: Int {
      spans.has(at) == any from: Second {
        _rest.rows_left().get((service, server, from)) is none
          and rows.row((service, server, from)) is some(to)
          and from <= at < to
      }
    }

    (_, _, from) = row.key()
    spans.push(Span { from, to: row.value() })
  }

  spans
}

spec fn have_ended(
  rows: Rows,
  keys: [(Name, Name, Second)],
  service: Name,
  cutoff: Second,
) -> Bool {
  every key in keys {
    key.0 == service and rows.row(key) is some(end) and end <= cutoff
  }
}

// Returns the keys of up to `limit` of a service's spans that had ended by `cutoff`.
pub fn ended_by(
  rows: Rows,
  service: Name,
  cutoff: Second,
  limit: Size,
) -> List<(Name, Name, Second)> {
  claim have_ended(rows, result, service, cutoff)

  var ended = List<(Name, Name, Second)>(), next = rows.all().under(service).limit(1).keys()
  while next.first() is some((_, server, _)) and ended.size < limit {
    invariant have_ended(rows, ended, service, cutoff)

    begun = rows.all().under((service, server)).before((service, server, cutoff))
    for (key, end) in begun.limit(limit - ended.size).to_list() {
      if end <= cutoff { ended.push(key) }
    }

    next = rows.all().under(service).after((service, server)).limit(1).keys()
  }

  ended
}

// Whether the seconds of `rows` are those of `was`, and a span of one server's.
pub spec fn has_added(rows: Rows, was: Rows, service: Name, server: Name, span: Span) -> Bool {
  every other_service: Name, other_server: Name, at: Int {
    has(rows, other_service, other_server, at)
      == (has(was, other_service, other_server, at)
        or (other_service == service and other_server == server and span.has(at)))
  }
}

// Adds a span, and joins it with any that it overlaps or touches.
pub fn add(edit rows: Rows, service: Name, server: Name, span: Span) {
  claim if are_apart(old rows) { are_apart(rows) }
  claim has_added(rows, old rows, service, server, span)

  var joined = span
  while last_starting_by(rows, service, server, joined.to) is some(other)
      and other.to >= joined.from {
    invariant every other_service: Name, other_server: Name, at: Int {
      is_same = other_service == service and other_server == server
      (has(rows, other_service, other_server, at) or (is_same and joined.has(at)))
        == (has(old rows, other_service, other_server, at) or (is_same and span.has(at)))
    }

    joined = Span { from: min(joined.from, other.from), to: max(joined.to, other.to) }

    // Most reports just extend their server's last row, so that takes one search and one write.
    if other.from == joined.from { break }
    rows.remove((service, server, other.from))
  }

  rows.put((service, server, joined.from), joined.to)
}

// Removes the seconds from `end` on, from those of a server's spans that start by `latest_start`.
pub fn cut_short(edit rows: Rows, service: Name, server: Name, end: Second, latest_start: Second) {
  claim if are_apart(old rows) { are_apart(rows) }
  claim is_cut_short(rows, old rows, service, server, end, latest_start)
  claim if are_apart(old rows) {
    every from: Second {
      if from <= latest_start and rows.row((service, server, from)) is some(to) { to <= end }
    }
  }

  while last_starting_by(rows, service, server, latest_start) is some(span) and span.to > end {
    if span.from < end {
      rows.put((service, server, span.from), end)
    } else {
      rows.remove((service, server, span.from))
    }
  }
}

// Whether each row is as it was, or else is one of those spans and has been cut at `end`.
pub spec fn is_cut_short(
  rows: Rows,
  was: Rows,
  service: Name,
  server: Name,
  end: Second,
  latest_start: Second,
) -> Bool {
  every key: (Name, Name, Second) {
    rows.row(key) == was.row(key)
      or (key.0 == service
        and key.1 == server
        and key.2 <= latest_start
        and was.row(key) is some(to)
        and to > end
        and if key.2 < end { rows.row(key) == end } else { rows.row(key) is none })
  }
}
