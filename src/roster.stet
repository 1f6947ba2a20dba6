// When each server is on duty, which is when it's expected to report. A stint is a stretch of duty
// that only a retirement or a removal ends, and an absence is the time off after a sign-off. A
// server that's known here holds one of its service's places.
part roster/expiring, roster/terms

import server/store
import ./names { Name }
import ./refusal { Refusal }
import ./span_rows
import ./spans { Spans }
import ./timeline { end_of_time, Second, Span }

const max_servers = 10_000  // For each service, counting those that are off duty.
const max_stints = 1_000    // For each server.

pub type Roster {
  // A server is on duty for these stints, except during its absences.
  duties: store.Table<(Name, Name), Spans> = store.Table(),

  // When each server was last retired. Its duty doesn't show that if it was off duty at the time.
  retirements: store.Table<(Name, Name), Second> = store.Table(),

  // Each time that a service was removed. It holds for all its servers, even those still unknown.
  removals: store.Table<(Name, Second), ()> = store.Table(),

  // Each runs from a sign-off's end until its server came back. They're apart from the stints
  // because they have no quota.
  absences: span_rows.Rows = store.Table(),

  // Each server's latest sighting, which is when an EXPECT or a refused report said that it was
  // running. A sign-off that ends by then ends no duty.
  sightings: store.Table<(Name, Name), Second> = store.Table(),

  // The end of each server's last report, if that's a sign-off. The logbook won't do, since a
  // server can keep its place after its reports have expired.
  final_sign_offs: store.Table<(Name, Name), Second> = store.Table(),
}

pub Roster is store.Tables

pub fn Roster.new() -> Roster { Roster {} }

// ## Coming on duty

// For EXPECT. Puts a server on duty from now until it's retired or signs off, whatever came before.
pub fn Roster.expect_on_order(edit self, service: Name, server: Name, now: Second) {
  claim succeeds == (old self).has_room_for(service, server)
  claim if (old self).is_valid() { @is_valid() }
  claim @adds_no_absence(old self) and @only_adds_duty(old self, service, server, now)
  claim if succeeds { @has_sighting_since(service, server, now) }
  claim if succeeds and (old self).is_valid() {
    every at: Second {
      @is_on_duty(service, server, at)
        == (now <= at < end_of_time or (old self).is_on_duty(service, server, at))
    }
  }

  duty = @duty_or_room(service, server)
  @duties.put((service, server), duty.plus(Spans.between(now, end_of_time)))
  @end_absences(service, server, now, signed_off_by: end_of_time)
  @add_sighting(service, server, now)
}

// Puts a server on duty from `duty_start`, when an accepted or a refused report shows that it was
// running. If the report is late, that only lasts until the server's next stint, or else until it
// was retired. It never lasts past a removal, and a sign-off that ends after `duty_start` still
// holds.
pub fn Roster.expect_on_report(edit self, service: Name, server: Name, duty_start: Second) {
  claim succeeds == (old self).has_room_for(service, server)
  claim if fails { identical(self, old self) }
  claim identical(@sightings, old @sightings)
  claim span_rows.is_cut_short(@absences, old @absences, service, server, duty_start, duty_start)
  claim if (old self).is_valid() { @is_valid() }
  claim @adds_no_absence(old self) and @only_adds_duty(old self, service, server, duty_start)
  claim if succeeds and (old self).is_valid() and duty_start < end_of_time {
    @is_on_duty(service, server, duty_start)
  }

  // A report from before a retirement, a removal or a sign-off doesn't bring its server back.
  claim if (old self).is_valid() { @keeps_retired(old self, service, server, duty_start) }
  claim if (old self).is_valid() { @keeps_removed(old self, service, server, duty_start) }
  claim @keeps_signed_off(old self, service, server, duty_start)

  var duty = @duty_or_room(service, server)
  if span_rows.span_at(@absences, service, server, duty_start) is some(absence) {
    // It comes back just as it would from a retirement.
    duty = duty.minus(Spans.between(duty_start, absence.to))
    span_rows.cut_short(edit @absences, service, server, duty_start, latest_start: duty_start)
  }

  if duty.has(duty_start) { return }

  // A stint that begins during an absence doesn't show that the server was back.
  next_stint = duty.list.first_where(stint => {
    stint.from > duty_start and span_rows.span_at(@absences, service, server, stint.from) is none
  })

  until = next_stint?.from else @retired_after(service, server, duty_start) else end_of_time
  removed_at = @removed_after(service, duty_start) else end_of_time
  @duties.put((service, server), duty.plus(Spans.between(duty_start, min(until, removed_at))))
}

// Returns a server's stints. A new server has none, and is refused if there's no room for it.
fn Roster.duty_or_room(self, service: Name, server: Name) -> Spans {
  if @duties.get((service, server)) is some(duty) { return duty }
  if @duties.count_under(service) >= max_servers { fail Refusal.full }
  Spans()
}

// ## Signing off

// Takes a server off duty from `at` until the next second that it has reported on, if there is one.
pub fn Roster.sign_off(edit self, service: Name, server: Name, at: Second, next_heard: Second?) {
  if next_heard is none { @final_sign_offs.put((service, server), at) }
  if @was_sighted_since(service, server, at) { return }  // The newer of the two wins.
  absence = Span.between(at, next_heard else end_of_time) else return
  span_rows.add(edit @absences, service, server, absence)
}

// A sign-off is no longer final once a plain report ends later, at `end`.
pub fn Roster.clear_final_sign_off(edit self, service: Name, server: Name, end: Second) {
  if @final_sign_offs.get((service, server)) is some(signed_off_at) and signed_off_at < end {
    @final_sign_offs.remove((service, server))
  }
}

pub fn Roster.has_final_sign_off(self, service: Name, server: Name) -> Bool {
  @final_sign_offs.has((service, server))
}

pub fn Roster.absence_at(self, service: Name, server: Name, at: Second) -> Span? {
  span_rows.span_at(@absences, service, server, at)
}

// Calls off a server's absences from `at` on, if they're from sign-offs that end by
// `signed_off_by`.
pub fn Roster.end_absences(
  edit self,
  service: Name,
  server: Name,
  at: Second,
  signed_off_by: Second,
) {
  span_rows.cut_short(edit @absences, service, server, at, latest_start: signed_off_by)
}

// Only a server with a place is remembered, so that the quota covers sightings too.
pub fn Roster.add_sighting(edit self, service: Name, server: Name, at: Second) {
  if @duties.has((service, server)) and not @was_sighted_since(service, server, at) {
    @sightings.put((service, server), at)
  }
}

fn Roster.was_sighted_since(self, service: Name, server: Name, at: Second) -> Bool {
  @sightings.get((service, server)) is some(seen_at) and seen_at >= at
}

// ## Retirements and removals

pub fn Roster.retire(edit self, service: Name, server: Name, now: Second) {
  // Retiring a server doesn't excuse its earlier silence.
  claim if succeeds {
    every at: Int {
      @is_on_duty(service, server, at) == (at < now and (old self).is_on_duty(service, server, at))
    }
  }

  claim if succeeds { @retirements.row((service, server)) == now }

  duty = @duties.get((service, server)) else fail Refusal.unknown_server

  // This quota is here and not in `expect_on_report`, where it would turn away a report's failures.
  if duty.list.size >= max_stints { fail Refusal.full }
  @end_duty(service, server, duty, now)
}

// Stores a service's removal, and retires its servers, whatever their quotas. One that's retired
// already is left alone, or a service that's removed every week would never free a place.
pub fn Roster.apply_removal(edit self, service: Name, now: Second) {
  claim @only_applies_removal(old self, service) and @has_removal(service, now)
  claim every server: Name, at: Int {
    @is_on_duty(service, server, at) == (at < now and (old self).is_on_duty(service, server, at))
  }

  keys = @duties.keys_in(:under(service))
  for i, (_, server) in keys {
    invariant every name: Name, at: Int {
      @is_on_duty(service, name, at)
        == ((old self).is_on_duty(service, name, at)
          and (at < now or not keys[..i].has((service, name))))
    }

    @retire_unless_retired(service, server, now)
  }

  @removals.put((service, now), ())
}

fn Roster.retire_unless_retired(edit self, service: Name, server: Name, now: Second) {
  claim @only_applies_removal(old self, service)
  claim every name: Name, at: Int {
    @is_on_duty(service, name, at)
      == ((old self).is_on_duty(service, name, at) and (at < now or name != server))
  }

  if @duties.get((service, server)) is some(duty) and duty.list.any(stint => stint.to > now) {
    @end_duty(service, server, duty, now)
  }
}

fn Roster.end_duty(edit self, service: Name, server: Name, duty: Spans, now: Second) {
  @duties.put((service, server), duty.minus(Spans.between(now, end_of_time)))
  @retirements.put((service, server), now)
}

pub fn Roster.was_retired_after(self, service: Name, server: Name, at: Second) -> Bool {
  claim result == (@retirements.row((service, server)) is some(retired_at) and at < retired_at)

  @retired_after(service, server, at) is not none
}

fn Roster.retired_after(self, service: Name, server: Name, at: Second) -> Second? {
  retired_at = try @retirements.get((service, server))
  if retired_at > at { retired_at } else { none }
}

// Returns the first time after `at` that a service was removed.
pub fn Roster.removed_after(self, service: Name, at: Second) -> Second? {
  claim every removal: Second {
    if removal > at and @has_removal(service, removal) {
      result is some(first) and first <= removal
    }
  }

  claim if result is some(first) { first > at and @has_removal(service, first) }

  ((_, first), _) =
    try @removals.all().under(service).after((service, at)).limit(1).to_list().first()
  first
}

// ## Listing

// Returns each of a service's servers with its time on duty, in the order of their names.
pub fn Roster.servers_of(self, service: Name) -> List<(Name, Spans)> {
  claim every (server, duty) in result {
    every at: Int { duty.has(at) == @is_on_duty(service, server, at) }
  }

  claim @is_listed_by(result.map(it => it.0), service)

  @duties.all().under(service).to_list().map((((_, server), duty)) => {
    (server, duty.minus(span_rows.spans_of(@absences, service, server)))
  })
}
