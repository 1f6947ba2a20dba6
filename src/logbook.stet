// The seconds that each server has reported on, and its report that ends last. It's what tells a
// new report from a repeat, and a repeat from the report of another process with the same name.
import server/store
import ./budget { Counts }
import ./names { Name }
import ./reports { Report }
import ./span_rows
import ./spans { Spans }
import ./timeline { end_of_time, Second, Span }

data Entry { span: Span, counts: Counts, is_sign_off: Bool = false }

fn entry_for(report: Report) -> Entry {
  Entry { span: report.span, counts: report.counts, is_sign_off: report.is_sign_off }
}

pub type Logbook {
  // Spans that touch are joined, so a server whose reports all arrive takes one row.
  ends: span_rows.Rows = store.Table(),

  // A server has no row here if its last report was saved by a version without this table.
  last_reports: store.Table<(Name, Name), Entry> = store.Table(),
}

pub Logbook is store.Tables

pub fn Logbook.new() -> Logbook { Logbook {} }

// Whether a server has reported on a second.
pub spec fn Logbook.has_heard(self, service: Name, server: Name, at: Int) -> Bool {
  span_rows.has(@ends, service, server, at)
}

pub spec fn Logbook.is_valid(self) -> Bool { @are_spans_apart() and @do_last_reports_end_last() }

spec fn Logbook.are_spans_apart(self) -> Bool { span_rows.are_apart(@ends) }

spec fn Logbook.do_last_reports_end_last(self) -> Bool {
  every service: Name, server: Name {
    if @last_reports.row((service, server)) is some(last) {
      @has_heard(service, server, last.span.to - 1) and @ends_by(service, server, last.span.to)
    }
  }
}

// Whether a server has reported on no second from `end` on.
pub spec fn Logbook.ends_by(self, service: Name, server: Name, end: Second) -> Bool {
  every at: Int {
    if at >= end { not @has_heard(service, server, at) }
  }
}

// Whether a server has reported on no second from `from` up to `to`.
pub spec fn Logbook.is_silent(self, service: Name, server: Name, from: Int, to: Int) -> Bool {
  every at in from..to { not @has_heard(service, server, at) }
}

// Whether this is the report that its server's repeats are compared with.
pub spec fn Logbook.has_as_last(self, report: Report) -> Bool {
  @last_reports.row((report.service, report.server))
    == Entry { span: report.span, counts: report.counts, is_sign_off: report.is_sign_off }
}

pub spec fn Logbook.is_conflict(self, report: Report) -> Bool {
  @has_heard_all(report)
    and @last_reports.row((report.service, report.server)) is some(last)
    and last.span.to == report.span.to
    and (last.span.from != report.span.from
      or last.counts != report.counts
      or last.is_sign_off != report.is_sign_off)
}

pub spec fn Logbook.is_repeat(self, report: Report) -> Bool {
  @has_heard_all(report) and not @is_conflict(report)
}

spec fn Logbook.has_heard_all(self, report: Report) -> Bool {
  every at in report.span.from..report.span.to { @has_heard(report.service, report.server, at) }
}

pub spec fn Logbook.is_new(self, report: Report) -> Bool {
  every at in report.span.from..report.span.to { not @has_heard(report.service, report.server, at) }
}

// How a report compares with what its server has reported already.
pub type Comparison = new | repeat | conflict | overlap

pub fn Logbook.compare(self, report: Report) -> Comparison {
  claim if @is_valid() { (result == :new) == @is_new(report) }
  claim if @is_valid() { (result == :repeat) == @is_repeat(report) }
  claim if @is_valid() { (result == :conflict) == @is_conflict(report) }

  Report { service, server, span, .. } = report

  // Spans never overlap, so if any of them reaches into this one, the last does.
  earlier = span_rows.last_starting_before(@ends, service, server, span.to) else return :new
  if earlier.to <= span.from { return :new }
  if earlier.from <= span.from and span.to <= earlier.to {
    last = @last_reports.get((service, server)) else return :repeat
    is_conflict = last.span.to == span.to and last != entry_for(report)
    return if is_conflict { :conflict } else { :repeat }
  }

  // These are a second of the span that has been heard, and one that hasn't.
  prove @has_heard(service, server, max(earlier.from, span.from))
  spec unheard = if span.from < earlier.from { earlier.from - 1 } else { earlier.to }
  prove if @is_valid() {
    span.has(unheard) and not @has_heard(service, server, unheard)
  }

  :overlap
}

pub fn Logbook.add(edit self, report: Report) {
  proved require if @is_valid() { @is_new(report) }
  spec was = old self
  claim if was.is_valid() { @is_valid() }
  claim if was.is_valid() { @has_added(was, report) }

  // It becomes its server's last report if none ends later. No other last report changes.
  claim if was.is_valid() {
    every service: Name, server: Name {
      if service == report.service
          and server == report.server
          and was.ends_by(service, server, report.span.to) {
        @has_as_last(report)
      } else {
        @last_reports.row((service, server)) == was.last_reports.row((service, server))
      }
    }
  }

  Report { service, server, span, .. } = report
  if not @has_heard_after(service, server, span.to) {
    @last_reports.put((service, server), entry_for(report))
  }

  span_rows.add(edit @ends, service, server, span)
}

// Whether the seconds that have been heard are those of `was` and those of the report.
spec fn Logbook.has_added(self, was: Logbook, report: Report) -> Bool {
  span_rows.has_added(@ends, was.ends, report.service, report.server, report.span)
}

fn Logbook.has_heard_after(self, service: Name, server: Name, end: Second) -> Bool {
  claim if @are_spans_apart() { result != @ends_by(service, server, end) }

  @last_end(service, server) is some(last_end) and last_end > end
}

// Returns the end of a server's report that ends last.
pub fn Logbook.last_end(self, service: Name, server: Name) -> Second? {
  claim if @are_spans_apart() { @ends_by(service, server, result else 0) }
  claim if result is some(end) { @has_heard(service, server, end - 1) }

  span_rows.last_starting_before(@ends, service, server, end_of_time)?.to
}

// Returns the first second from `start` on that a server has reported on.
pub fn Logbook.next_heard(self, service: Name, server: Name, start: Second) -> Second? {
  claim if @are_spans_apart() and result is some(next) {
    next >= start and @has_heard(service, server, next)
  }

  claim if @are_spans_apart() { @is_silent(service, server, start, result else end_of_time) }

  if span_rows.span_at(@ends, service, server, start) is not none { return start }
  span_rows.first_start_from(@ends, service, server, start)
}

pub fn Logbook.spans_of(self, service: Name, server: Name) -> Spans {
  claim every at: Int { result.has(at) == @has_heard(service, server, at) }

  span_rows.spans_of(@ends, service, server)
}

pub fn Logbook.has_service(self, service: Name) -> Bool {
  @ends.count_under(service) > 0 or @last_reports.count_under(service) > 0
}

// Removes up to `limit` of the spans that had ended by `cutoff`, and returns how many.
pub fn Logbook.forget_before(edit self, service: Name, cutoff: Second, limit: Size) -> Size {
  claim @lacks_only_ended(old self, service, cutoff)
  claim if (old self).is_valid() { @is_valid() }

  ended = span_rows.ended_by(@ends, service, cutoff, limit)
  for key in ended {
    invariant @lacks_only_ended(old self, service, cutoff)

    @remove_span(key)
  }

  ended.size
}

// A server's last report goes with its last span.
fn Logbook.remove_span(edit self, key: (Name, Name, Second)) {
  spec was = old self
  claim if was.is_valid() { @is_valid() }

  (service, server, _) = key
  if @last_reports.get((service, server)) is some(last) and @ends.get(key) == last.span.to {
    @last_reports.remove((service, server))
  }

  @ends.remove(key)
  prove every other_service: Name, other_server: Name, at: Int {
    if was.has_heard(other_service, other_server, at) {
      @has_heard(other_service, other_server, at)
        or (other_service == service
          and other_server == server
          and was.ends.row(key) is some(end)
          and key.2 <= at < end)
    }
  }

  prove if was.is_valid() and was.ends.row(key) is some(end) {
    was.has_heard(service, server, end - 1)
  }
}

// Whether this is `was`, but for some spans and last reports that had ended by `cutoff`.
spec fn Logbook.lacks_only_ended(self, was: Logbook, service: Name, cutoff: Second) -> Bool {
  every key: (Name, Name, Second) {
    @ends.row(key) == was.ends.row(key)
      or (@ends.row(key) is none
        and key.0 == service
        and was.ends.row(key) is some(end)
        and end <= cutoff)
  }
    and every key: (Name, Name) {
      @last_reports.row(key) == was.last_reports.row(key)
        or (@last_reports.row(key) is none
          and was.last_reports.row(key) is some(last)
          and last.span.to <= cutoff)
    }
}
