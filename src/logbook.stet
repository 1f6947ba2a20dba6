// The seconds that each server has reported on. It's what tells a new report from a repeat.
import server/store
import ./names { Name }
import ./spans { Spans }
import ./timeline { Second, Span }

// A row's key is a service, a server and a span's start, and its value is that span's end. Spans
// that touch are joined, so a server whose reports all arrive takes one row.
pub type Logbook { ends: store.Table<(Name, Name, Second), Second> = store.Table() }

pub Logbook is store.Tables

pub fn Logbook.new() -> Logbook { Logbook {} }

// How much of a span had been reported on already.
pub type Heard = nothing | part | whole

// Adds the span, unless some of it has been heard before.
pub fn Logbook.add(edit self, service: Name, server: Name, span: Span) -> Heard {
  var from = span.from, to = span.to

  // Spans never overlap, so if any of them reaches into this one, the last does.
  if @last_starting_before(service, server, span.to) is some(earlier) {
    if earlier.from <= span.from and span.to <= earlier.to { return :whole }
    if earlier.to > span.from { return :part }
    if earlier.to == span.from { from = earlier.from }
  }

  if @ends.get((service, server, span.to)) is some(later_end) {
    to = later_end
    @ends.remove((service, server, span.to))
  }

  @ends.put((service, server, from), to)
  :nothing
}

fn Logbook.last_starting_before(self, service: Name, server: Name, at: Second) -> Span? {
  rows = @ends.all().under((service, server)).before((service, server, at)).reversed().limit(1)
  ((_, _, from), to) = try rows.to_list().first()
  Span { from, to }
}

pub fn Logbook.spans_of(self, service: Name, server: Name) -> Spans {
  var spans = Spans()
  for row in @ends.all().under((service, server)) {
    (_, _, from) = row.key()
    spans.push(Span { from, to: row.value() })
  }

  spans
}

// Removes up to `limit` of the spans that had ended by `cutoff`, and returns how many.
pub fn Logbook.forget_before(edit self, service: Name, cutoff: Second, limit: Size) -> Size {
  var removed = 0, next = @ends.all().under(service).limit(1).keys()
  while next.first() is some((_, server, _)) and removed < limit {
    begun = @ends.all().under((service, server)).before((service, server, cutoff))
    for (key, end) in begun.limit(limit - removed).to_list() {
      if end <= cutoff {
        @ends.remove(key)
        removed += 1
      }
    }

    next = @ends.all().under(service).after((service, server)).limit(1).keys()
  }

  removed
}
