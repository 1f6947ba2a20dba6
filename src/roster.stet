// When each server is on duty, which is when it's expected to report.
import server/store
import ./names { Name }
import ./refusal { Refusal }
import ./spans { Spans }
import ./timeline { end_of_time, Second }

const max_servers = 10_000  // For each service, counting retired ones.
const max_stints = 1_000    // For each server.

pub type Roster { duties: store.Table<(Name, Name), Spans> = store.Table() }

pub Roster is store.Tables

pub fn Roster.new() -> Roster { Roster {} }

pub spec fn Roster.is_on_duty(self, service: Name, server: Name, at: Int) -> Bool {
  @duties.row((service, server)) is some(duty) and duty.has(at)
}

// Puts a server on duty from `since` until it's retired. If `since` is before a stint that's
// already known, as it is for a late report, that stint just begins earlier.
pub fn Roster.enlist(edit self, service: Name, server: Name, since: Second) {
  claim if succeeds and since < end_of_time { @is_on_duty(service, server, since) }
  claim every at: Int {
    if (old self).is_on_duty(service, server, at) { @is_on_duty(service, server, at) }
  }

  known = @duties.get((service, server))
  if known is none and @duties.count_under(service) >= max_servers { fail Refusal.full }
  duty = known else Spans()
  if duty.has(since) { return }
  until = duty.list.first_where(stint => stint.from > since)?.from else end_of_time
  @duties.put((service, server), duty.plus(Spans.between(since, until)))
}

pub fn Roster.retire(edit self, service: Name, server: Name, now: Second) {
  // Retiring a server doesn't excuse its earlier silence.
  claim if succeeds {
    every at: Int {
      @is_on_duty(service, server, at) == (at < now and (old self).is_on_duty(service, server, at))
    }
  }

  duty = @duties.get((service, server)) else fail Refusal.unknown_server

  // This quota is here and not in `enlist`, where it would turn away a report's failures.
  if duty.list.size >= max_stints { fail Refusal.full }
  @duties.put((service, server), duty.minus(Spans.between(now, end_of_time)))
}

// Returns each of a service's servers with its time on duty, in the order of their names.
pub fn Roster.servers_of(self, service: Name) -> List<(Name, Spans)> {
  @duties.all().under(service).to_list().map((((_, server), duty)) => (server, duty))
}

// Removes the stints that had ended by `cutoff`, and any server that has no others.
pub fn Roster.forget_before(edit self, service: Name, cutoff: Second) {
  for (server, duty) in @servers_of(service) {
    kept = duty.without_ended(cutoff)
    if kept.is_empty() {
      @duties.remove((service, server))
    } else if kept != duty {
      @duties.put((service, server), kept)
    }
  }
}
