// Compares the collector with a slow model, written from README.md and NOTES.md, that keeps every
// report and every order for good. The model shares no rule or constant with the code.
import random
import ./assessment
import ./commands
import ./helpers { expire_on_trusted_date }
import ./listing
import ./refusal { Refusal }
import ./reports
import ./spans { Spans }
import ./state { Objective, State }
import ./timeline { show }

const noon = 1_799_236_800  // 2027-01-06T12:00:00Z
const one_day = 86_400
const for_good = 253_402_300_800

// ## The model

type Host = api | web

data Goal { target: Int, min_coverage: Int }  // Both are whole percentages.
data Entry { host: Host, from: Int, to: Int, good: Int, bad: Int, has_bye: Bool, is_excused: Bool }
data Tally { good: Int, bad: Int }
data Lost { host: Host, at: Int }

// Turns maintenance or duty on or off for some time. A later one overrides an earlier one.
data Switch { from: Int, to: Int, is_on: Bool }

// A sign-off that ended a duty. `back_at` is when an EXPECT or a refusal brought the server back.
data SignOff { host: Host, at: Int, back_at: Int = for_good }

// An EXPECT, or a refusal as `future` or `too_long` of a report that begins at `from`.
data Sighting { host: Host, at: Int, from: Int = for_good }

type Model {
  now: Int = noon,
  goal: Goal = Goal { target: 99, min_coverage: 95 },
  is_removed: Bool = false,
  removals: List<Int> = [],
  entries: List<Entry> = [],
  ends: List<Int> = [],  // The entries' ends, since the clock was last found to be behind one.
  maintenance: List<Switch> = [],
  duty: Map<Host, List<Switch>> = Map(),
  retired_at: Map<Host, Int> = Map(),
  sign_offs: List<SignOff> = [],
  sightings: List<Sighting> = [],
  forgotten_until: Map<Host, Int> = Map(),  // For a server that has lost its place.
  lost: Map<Text, Lost> = Map(),            // By reason.
}

fn is_on(switches: [Switch], at: Int) -> Bool {
  switches.last_where(it => it.from <= at < it.to)?.is_on else false
}

// Cuts the time from `from` to `to` at each of `cuts`. If those are all the times at which
// something changes, then a piece's first second stands for all of it.
fn pieces(from: Int, to: Int, cuts: [Int]) -> List<(Int, Int)> {
  var times = (cuts.filter(at => from < at < to) + [from, to]).sorted()
  times.dedup()
  List.filled_by(times.size - 1, i => (times[i], times[i + 1]))
}

fn edges(switches: [Switch]) -> List<Int> { switches.flat_map(it => [it.from, it.to]) }

// The stretches of time, from `start` on, that are switched on.
fn stretches(switches: [Switch], start: Int) -> List<(Int, Int)> {
  var found = List<(Int, Int)>()
  for (from, to) in pieces(start, for_good, edges(switches)) {
    if not is_on(switches, from) { continue }
    if edit found.last() is some(last) and last.1 == from {
      last.1 = to
    } else {
      found.push((from, to))
    }
  }

  found
}

fn whole_minute(at: Int) -> Int { at - at % 60 }

fn Entry.minute(self) -> Int { whole_minute(@to - 1) }

fn Model.month_start(self) -> Int { whole_minute(@now - 30 * one_day) }

fn Model.duty_of(self, host: Host) -> List<Switch> {
  (@duty.get(host) else []) + @sign_offs.filter(it => it.host == host).map(sign_off => {
    later = @entries.filter(it => it.host == host and it.from >= sign_off.at)
    to = min(later.map(it => it.from).min() else for_good, sign_off.back_at)
    Switch { from: sign_off.at, to, is_on: false }
  })
}

fn Model.report(
  edit self,
  host: Host,
  from: Int,
  to: Int,
  good: Int,
  bad: Int,
  has_bye: Bool,
) -> Text {
  if @is_removed { return "ERR unknown_service" }
  repeated = @entries.sum(it => if it.host == host {
    max(min(it.to, to) - max(it.from, from), 0)
  } else {
    0
  })

  is_repeat = repeated == to - from
  is_conflict = is_repeat
    and @entries.filter(it => it.host == host).max_by(it => it.to) is some(last)
    and last.to == to
    and (last.from, last.good, last.bad, last.has_bye) != (from, good, bad, has_bye)
  is_excused = List.filled_by(to - from, i => from + i).all(at => is_on(@maintenance, at))
  is_harmless = is_excused or (is_repeat and not is_conflict)
  loss = Lost { host, at: min(to, @now) }
  if to - from > 300 and not is_harmless { @lose("too_long", loss) }
  if to - from > 300 or to > @now + 30 {
    if from >= max(@month_start(), @retired_at.get(host) else 0) {
      is_reporting = @ends.max() is some(end) and -30 <= @now - end <= 600
      @expect_on_refusal(host, from, if is_reporting { @now } else { max(@now, from) })
    }

    if @duty.has(host) and from >= (@retired_at.get(host) else 0) {
      @sightings.push(Sighting { host, at: @now, from })
    }

    return if to - from > 300 { "ERR too_long" } else { "ERR future" }
  }

  if from < @month_start() { return "ERR too_old" }
  if is_repeat and not is_conflict { return "OK" }
  if repeated > 0 {
    reason = if is_conflict { "conflict" } else { "overlap" }
    if not is_harmless { @lose(reason, loss) }
    return "ERR {reason}"
  }

  @expect_on_report(host, from)
  @entries.push(Entry { host, from, to, good, bad, has_bye, is_excused })
  if @ends.any(end => end > @now + 30) { @ends.clear() }
  @ends.push(to)
  has_newer_sighting = @sightings.any(it => it.host == host and it.at >= to and it.from >= to)
  if has_bye and not has_newer_sighting { @sign_offs.push(SignOff { host, at: to }) }
  "OK"
}

fn Model.lose(edit self, reason: Str, loss: Lost) {
  if @lost.get(reason) is some(kept) and loss.at <= kept.at <= @now + 30 { return }
  @lost[reason] = loss
}

fn Model.latest_report(self) -> Int? { @entries.map(it => it.to).max() }

fn Model.expect_on_report(edit self, host: Host, from: Int) {
  if is_on(@duty_of(host), from) { return }
  retired_at = @retired_at.get(host) else 0
  next_stint = stretches(@duty_of(host), from).first()
  until = next_stint?.0 else if retired_at > from { retired_at } else { for_good }

  // Duty that a sign-off ended doesn't return with the server.
  @switch_duty(host, Switch { from, to: next_stint?.0 else for_good, is_on: false })
  @switch_duty(host, Switch { from, to: min(until, @next_removal(from)), is_on: true })
}

fn Model.next_removal(self, after: Int) -> Int {
  @removals.filter(at => at > after).min() else for_good
}

fn Model.expect_on_refusal(edit self, host: Host, from: Int, since: Int) {
  is_still_away = @sign_offs.any(it => {
    it.host == host
      and from < it.at <= since < it.back_at
      and not @entries.any(entry => entry.host == host and it.at <= entry.from <= since)
  })

  if is_still_away or @next_removal(from) <= since { return }
  @expect_on_report(host, since)
  is_before_removal = @next_removal(from) < for_good
  @bring_back(host, since, signed_off_by: if is_before_removal { min(from, since) } else { from })
}

fn Model.bring_back(edit self, host: Host, at: Int, signed_off_by: Int) {
  for edit sign_off in @sign_offs {
    if sign_off.host == host and sign_off.at <= signed_off_by {
      sign_off.back_at = min(sign_off.back_at, at)
    }
  }
}

fn Model.expect_server(edit self, host: Host) -> Text {
  if @is_removed { return "ERR unknown_service" }
  @switch_duty(host, Switch { from: @now, to: for_good, is_on: true })
  @bring_back(host, @now, signed_off_by: for_good)
  @sightings.push(Sighting { host, at: @now })
  "OK"
}

fn Model.switch_duty(edit self, host: Host, switch: Switch) {
  @duty.get_or_insert(host, []).push(switch)
}

fn Model.switch_maintenance(edit self, from: Int, to: Int, is_on: Bool) -> Text {
  if @is_removed { return "ERR unknown_service" }
  if to <= @now { return "ERR past" }
  @maintenance.push(Switch { from: max(from, @now), to, is_on })
  "OK from={show(max(from, @now))} to={show(to)}"
}

fn Model.retire(edit self, host: Host) -> Text {
  if @is_removed { return "ERR unknown_service" }
  if not @duty.has(host) { return "ERR unknown_server" }
  @switch_duty(host, Switch { from: @now, to: for_good, is_on: false })
  @retired_at[host] = @now
  "OK"
}

fn Model.remove(edit self) -> Text {
  if @is_removed { return "ERR unknown_service" }
  _ = @switch_maintenance(@now, for_good, is_on: false)
  for host in Host.all {
    if not stretches(@duty.get(host) else [], @now).is_empty() { _ = @retire(host) }
  }

  @is_removed = true
  @removals.push(@now)
  "OK"
}

// All that anyone can notice of expiry is that a server which left long ago is unknown.
fn Model.expire(edit self) {
  latest_report = @latest_report() else return
  cutoff = whole_minute(min(@now, latest_report) - 31 * one_day)
  for host in Host.all {
    has_signed_off_since = @sign_offs.any(it => it.host == host and cutoff < it.at < it.back_at)
    if (@retired_at.get(host) else 0) > cutoff or has_signed_off_since { continue }
    if @duty.has(host) and stretches(@duty_of(host), cutoff).is_empty() {
      @forgotten_until[host] = cutoff
      @duty.swap_remove(host)
      @sign_offs.retain(it => it.host != host)
      @sightings.retain(it => it.host != host)
    }
  }
}

// ## Its answer to CHECK

fn Model.tally(self, from: Int, to: Int = for_good, is_excused: Bool = false) -> Tally {
  within = @entries.filter(it => it.is_excused == is_excused and from <= it.minute() < to)
  Tally { good: within.sum(it => it.good), bad: within.sum(it => it.bad) }
}

fn Tally.show(self) -> Text { "good={@good} bad={@bad}" }

fn Model.keeps_promise(self, good: Int, bad: Int) -> Bool {
  100 * good >= @goal.target * (good + bad)
}

// The burn rate in hundredths.
fn Model.burn(self, minutes: Int) -> Int? {
  Tally { good, bad } = @tally(whole_minute(@now - 60 * minutes))
  if good + bad == 0 { none } else { 10_000 * bad / ((good + bad) * (100 - @goal.target)) }
}

fn Model.show_burn(self, minutes: Int) -> Text {
  @burn(minutes).map(rate => "{rate / 100}.{(rate % 100).zero_pad(2)}") else "none"
}

fn Model.is_burning(self, long: Int, short: Int, threshold: Int) -> Bool {
  (@burn(long) else 0) >= threshold and (@burn(short) else threshold) >= threshold
}

// Returns how many seconds were expected of a server, from `from` on, and how many are missing.
fn Model.attendance(self, host: Host, from: Int) -> (Int, Int) {
  duty = @duty_of(host)
  reported = @entries
    .filter(it => it.host == host)
    .map(it => Switch { from: it.from, to: it.to, is_on: true })
  var expected = 0, missing = 0
  for (at, to) in pieces(from, @now - 60, edges(duty + reported + @maintenance)) {
    if not is_on(duty, at) or is_on(@maintenance, at) { continue }
    expected += to - at
    if not is_on(reported, at) { missing += to - at }
  }

  (expected, missing)
}

fn added_up(servers: [(Int, Int)]) -> (Int, Int) {
  (servers.sum(it => it.0), servers.sum(it => it.1))
}

fn Model.is_covered(self, seconds: (Int, Int)) -> Bool {
  100 * (seconds.0 - seconds.1) >= @goal.min_coverage * seconds.0
}

fn Model.episode_lines(self) -> List<Text> {
  failed = Set.of(@entries.map(it => it.minute())).keys().sorted().filter(at => {
    Tally { good, bad } = @tally(at, at + 60)
    at >= @month_start() and not @keeps_promise(good, bad)
  })

  // After a lull of five minutes, the next minute begins six after the last one did.
  firsts = failed.filter(at => not failed.any(other => at - 360 <= other < at))
  lasts = failed.filter(at => not failed.any(other => at < other <= at + 360))
  all = List.filled_by(
    firsts.size,
    i => (@tally(firsts[i], lasts[i] + 60).bad, firsts[i], lasts[i] + 60),
  )
  all.sorted().reversed().first_items(5).map(((_, from, to)) => {
    "episode from={show(from)} to={show(to)} {@tally(from, to).show()}"
  })
}

fn Model.lost_lines(self) -> List<Text> {
  ["conflict", "overlap", "too_long"].filter_map(reason => {
    Lost { host, at } = try @lost.get(reason)
    if not (@month_start() <= at <= @now + 30) { return none }
    "lost reason={reason} server={host.name} at={show(at)}"
  })
}

fn names_that_apply(tests: [(Str, Bool)]) -> Text {
  tests.filter(it => it.1).map(it => it.0).join(" ")
}

fn Model.check(self) -> List<Text> {
  Tally { good, bad } = @tally(@month_start())
  allowed = (good + bad) * (100 - @goal.target) / 100
  (is_fast, is_medium) = (@is_burning(60, 5, 1_440), @is_burning(360, 30, 600))
  alarms = names_that_apply([
    ("fast", is_fast),
    ("medium", is_medium),
    ("slow", @is_burning(4_320, 360, 100)),
  ])
  monthly = Host.all.map(host => @attendance(host, @month_start()))
  recent = Host.all.map(host => @attendance(host, @now - 360))
  reasons = names_that_apply([
    ("no_requests", good + bad == 0),
    ("exhausted", good + bad > 0 and not @keeps_promise(good - 1, bad + 1)),
    ("burning", is_fast or is_medium),
    ("no_servers", not Host.all.any(host => is_on(@duty_of(host), @now))),
    ("low_coverage", not @is_covered(added_up(monthly))),
    ("silent", not @is_covered(added_up(recent))),
    ("lost_reports", @lost.any((_, loss) => -30 <= @now - loss.at < 600)),
    ("clock_behind", @entries.last() is some(last) and last.to > @now + 30),
  ])

  var lines: List<Text> = [
    if reasons.is_empty() { "ALLOW" } else { "DENY {reasons}" },
    "objective target={@goal.target}% min_coverage={@goal.min_coverage}%",
    "requests good={good} bad={bad}",
    "excused {@tally(@month_start(), is_excused: true).show()}",
    "budget allowed={allowed} remaining={allowed - bad}",
    "burn 5m={@show_burn(5)} 30m={@show_burn(30)} 1h={@show_burn(60)} "
      + "6h={@show_burn(360)} 3d={@show_burn(4_320)}",
    "alarms {if alarms.is_empty() { "none" } else { alarms }}",
    "coverage window=30d expected={added_up(monthly).0} missing={added_up(monthly).1}",
    "coverage window=5m expected={added_up(recent).0} missing={added_up(recent).1}",
  ]
  lines += @episode_lines()
  for i, host in Host.all {
    if monthly[i].1 > 0 {
      lines.push("missing server={host.name} seconds={monthly[i].1} recent={recent[i].1}")
    }
  }

  lines += @lost_lines()
  for (from, to) in stretches(@maintenance, @month_start()) {
    lines.push("maintenance from={show(from)} to={show(to)}")
  }

  lines + ["END"]
}

// ## Its answer to SERVERS

fn Model.server_line(self, host: Host) -> Text {
  remembered =
    @entries.filter(it => it.host == host and it.to > (@forgotten_until.get(host) else 0))
  last = remembered.max_by(it => it.to)
  state = if is_on(@duty_of(host), @now) {
    "on_duty"
  } else if last?.has_bye == true {
    "signed_off"
  } else {
    "off_duty"
  }

  end = if last is some(entry) and entry.to > @month_start() { show(entry.to) } else { "none" }
  "server name={host.name} state={state} last={end} missing={@attendance(host, @month_start()).1}"
}

fn Model.servers(self) -> Text {
  known = Host.all.filter(host => @duty.has(host))
  on_duty = known.count(host => is_on(@duty_of(host), @now))
  lines = known.map(host => "{@server_line(host)}\n")
  "servers known={known.size} on_duty={on_duty}\n{lines.join("")}END"
}

// ## Running both

// Most times are whole ticks apart, so that spans often touch and overlap.
const tick = 20

// These are the lengths at which some rule changes its answer.
table Gap    | seconds: Int {
  no_time    | 0
  lull       | 360
  half_hour  | 1_800
  hour       | 3_600
  six_hours  | 21_600
  day        | 86_400
  three_days | 259_200
  month      | 2_592_000
}

type Offset = Int where -6 <= it <= 2
type Length = Int where 1 <= it <= 16
type Requests = Int where 0 <= it <= 500
type Share = Int where 1 <= it <= 99
type Minimum = Int where 0 <= it <= 100

type Step =
  | wait(Gap, Offset)
  | wait_a_second
  | set_clock_back(Gap)
  | report(Host, Gap, Offset, Length, good: Requests, bad: Requests)
  | sign_off(Host, Gap, Offset, Length)
  | resend_with_other_mark(Requests)
  | resend(Requests, good: Requests, bad: Requests)
  | resend_unchanged(Requests)
  | share_a_name(Host, Length, good: Requests, bad: Requests)  // It ends when the last one did.
  | run_steadily(minutes: Length, bad: Requests)
  | declare(Offset, Gap, Length)
  | cancel(Offset, Length)
  | expect_server(Host)
  | retire(Host)
  | set_objective(target: Share, min_coverage: Minimum)
  | remove
  | expire

type Steps = List<Step> where it.size <= 30

type Trial { state: State = State(), model: Model = Model {}, latest_time: Int = noon }

fn Trial.new() -> Trial {
  var trial = Trial {}
  _ = trial.command("OBJECTIVE shop 99")
  trial
}

// Returns the reply. A refusal discards the change's edits, as it does in the store.
fn Trial.change(edit self, edit_state: fn(edit State) -> Text fails Refusal) -> Text {
  var draft = copy @state
  reply = edit_state(edit draft) catch refusal { return "ERR {refusal.name}" }
  @state = draft
  reply
}

fn Trial.command(edit self, line: Str) -> Text {
  now = @model.now
  :change(change) = commands.parse(line, now) else panic("that's not a change")
  @change((edit state) => commands.apply(edit state, change, now))
}

fn Trial.report(
  edit self,
  host: Host,
  from: Int,
  to: Int,
  good: Int,
  bad: Int,
  has_bye: Bool = false,
) {
  now = @model.now
  text = "shop {host.name} {from} {to} {good} {bad}{if has_bye { " bye" } else { "" }}"
  report = reports.parse(text) else panic("that's not a report")
  duty = @stored_duty(host)
  reply = @state.receive(report, now).map(refusal => "ERR {refusal.name}") else "OK"
  expect reply == @model.report(host, from, to, good, bad, has_bye)

  // Whatever the model says, no report makes its server expected after a removal that it began
  // before.
  added = @stored_duty(host).minus(duty)
  for removal in @model.removals {
    if from < removal { expect added.list.all(stint => stint.to <= removal) }
  }
}

fn Trial.stored_duty(self, host: Host) -> Spans {
  @state.roster.servers_of("shop").first_where(it => it.0 == host.name)?.1 else Spans()
}

fn Trial.switch_maintenance(edit self, word: Str, offset: Offset, length: Int) {
  from = @model.now + offset * tick
  reply = @command("{word} shop {show(from)} {show(from + length)}")
  expect reply == @model.switch_maintenance(from, from + length, is_on: word == "MAINTENANCE")
}

// The clock never goes back by over a day, where the model would have what has rightly expired.
fn Trial.move_clock(edit self, seconds: Int) {
  @model.now = max(@model.now + seconds, @latest_time - one_day)
  @latest_time = max(@latest_time, @model.now)
}

// Takes the step in both, and returns the answer to CHECK that they agree on.
fn Trial.take_step(edit self, step: Step) -> List<Text> {
  now = @model.now
  match step {
    :wait(gap, offset) => @move_clock((gap.seconds + offset * tick).abs())
    :wait_a_second => @move_clock(1)
    :set_clock_back(gap) => @move_clock(-gap.seconds - tick)
    :report(host, ago, offset, ticks, good, bad) => {
      from = now - ago.seconds + offset * tick
      @report(host, from, from + ticks * tick, good, bad)
    }
    :sign_off(host, ago, offset, ticks) => {
      to = now - ago.seconds + offset * tick
      @report(host, to - ticks * tick, to, 500, 0, has_bye: true)
    }
    :resend_with_other_mark(index) => if not @model.entries.is_empty() {
      Entry { host, from, to, good, bad, has_bye, .. } =
        @model.entries.reversed()[index % @model.entries.size]
      @report(host, from, to, good, bad, not has_bye)
    }
    :resend(index, good, bad) => if not @model.entries.is_empty() {
      Entry { host, from, to, .. } = @model.entries[index % @model.entries.size]
      @report(host, from, to, good, bad)
    }
    :resend_unchanged(index) => if not @model.entries.is_empty() {
      Entry { host, from, to, good, bad, has_bye, .. } = @model.entries[index % @model.entries.size]
      lost = copy @model.lost
      @report(host, from, to, good, bad, has_bye)
      expect @model.lost == lost
    }
    :share_a_name(host, ticks, good, bad) => {
      to = @model.entries.filter(it => it.host == host).map(it => it.to).max() else now
      @report(host, to - ticks * tick, to, good, bad)
    }
    :run_steadily(minutes, bad) => for _ in 0..minutes {
      @move_clock(60)
      for host in Host.all { @report(host, @model.now - 60, @model.now, 500 - bad, bad) }
    }
    :declare(offset, gap, ticks) =>
      @switch_maintenance("MAINTENANCE", offset, gap.seconds + ticks * tick)
    :cancel(offset, ticks) => @switch_maintenance("CANCEL", offset, ticks * tick)
    :expect_server(host) => {
      reply = @command("EXPECT shop {host.name}")
      expect reply == @model.expect_server(host)
    }
    :retire(host) => {
      reply = @command("RETIRE shop {host.name}")
      expect reply == @model.retire(host)
    }
    :set_objective(target, min_coverage) => {
      expect @command("OBJECTIVE shop {target} {min_coverage}") == "OK"
      @model.goal = Goal { target, min_coverage }
      @model.is_removed = false
    }
    :remove => {
      reply = @command("REMOVE shop")
      expect reply == @model.remove()
    }
    :expire => {
      while not expire_on_trusted_date(edit @state, "shop", now, batch_size: 2) {}
      @model.expire()
    }
  }

  if @model.is_removed {
    expect assessment.assess(@state, "shop", @model.now) fails :unknown_service
    expect listing.reply(@state, "shop", @model.now) fails :unknown_service
    return []
  }

  lines = assessment.assess(@state, "shop", @model.now).reply().lines().map(line => Text(line))
  expect lines == @model.check()
  expect listing.reply(@state, "shop", @model.now) == @model.servers()
  lines
}

test "every reply agrees with a plain model" (steps: Steps) {
  var trial = Trial()
  for step in steps { _ = trial.take_step(step) }
}

// Generated lists are short, and seldom have a healthy service. These odds make for longer lives.
fn likely_step(edit rng: random.Rng) -> Step {
  host = Host.all[rng.below(2)]
  gap = Gap.all[rng.below(Gap.all.size)]
  (offset, ticks) = (rng.below(9) - 6, rng.below(16) + 1)
  bad = [0, 0, 0, 4, 6, 40, 100, 500][rng.below(8)]
  match rng.below(28) {
    0..=3 => :wait(gap, offset)
    4 => :wait_a_second
    5 => :set_clock_back(gap)
    6..=8 => :report(host, gap, offset, ticks, 500 - bad, bad)
    9..=10 => :report(host, :no_time, offset, ticks % 3 + 1, 500 - bad, bad)
    11 => :resend(rng.below(500), 1, 1)
    12..=14 => :run_steadily(ticks % 7 + 1, bad)
    15 => :declare(offset, if ticks > 12 { gap } else { :no_time }, ticks)
    16 => :cancel(offset, ticks)
    17 => :expect_server(host)
    18..=19 => :retire(host)
    20 => :set_objective([75, 95, 99][ticks % 3], [0, 50, 95, 100][ticks % 4])
    21 => :resend_unchanged(rng.below(500))
    22 => :share_a_name(host, ticks % 4 + 1, 500 - bad, bad)
    23..=24 => :sign_off(host, if ticks > 8 { gap } else { :no_time }, offset, ticks % 3 + 1)
    else => :expire
  }
}

test "they agree over several months, in which every kind of answer comes up" {
  set_time_limit(120s)
  var words = Set<Text>(), most_episodes = 0, longest_life = 0
  for seed in 0..30 {
    var trial = Trial(), rng = random.new(seed)
    for _ in 0..100 {
      lines = trial.take_step(likely_step(edit rng))
      for line in lines { words.extend(line.words().map(word => Text(word))) }
      most_episodes = max(most_episodes, lines.count(line => line.starts_with("episode")))
    }

    longest_life = max(longest_life, trial.model.now - noon)
  }

  wanted = "ALLOW no_requests exhausted burning no_servers low_coverage silent"
    + " lost_reports clock_behind fast medium slow"
    + " missing reason=conflict reason=overlap reason=too_long maintenance"
  for word in wanted.words() { expect words.has(word) }
  expect most_episodes == 5 and longest_life > 90 * one_day
}

// One server comes and goes. Its reports are short, so that most of them are counted.
fn restless_step(edit rng: random.Rng) -> Step {
  gap: Gap = if rng.below(5) == 0 { Gap.all[rng.below(Gap.all.size)] } else { :no_time }
  offset = rng.below(9) - 6
  match rng.below(24) {
    0..=4 => :wait(gap, offset)
    5 => :wait_a_second
    6 => :set_clock_back(gap)
    7..=9 => :report(:web, gap, offset, 1, 500, 0)
    10 => :report(:web, gap, offset, 16, 500, 0)
    11..=15 => :sign_off(:web, gap, offset, 1)
    16 => :resend_unchanged(rng.below(500))
    17 => :resend_with_other_mark(rng.below(3))
    18 => :expect_server(:web)
    19..=21 => :retire(:web)
    else => :expire
  }
}

test "they agree about a server that keeps signing off" {
  set_time_limit(120s)
  for seed in 0..200 {
    var trial = Trial(), rng = random.new(seed)
    for _ in 0..50 { _ = trial.take_step(restless_step(edit rng)) }
  }
}

// A removed service's name is only forgotten once no table has a row of it.
fn Trial.expect_removal_to_leave_nothing(edit self) {
  _ = @take_step(:remove)
  later = @latest_time + 32 * one_day
  report = reports.parse("mail web {later - 5} {later} 1 0") else panic("that's not a report")
  @state.set_objective("mail", Objective { target: 99 })
  @state.record(report, later)
  for service in @state.services_to_expire() {
    while not expire_on_trusted_date(edit @state, service, later, batch_size: 2) {}
  }

  expect @state.services_to_expire() == ["mail"]
}

test "they agree about a service that keeps being removed and added again" {
  set_time_limit(120s)
  for seed in 0..100 {
    var trial = Trial(), rng = random.new(seed)
    for _ in 0..60 {
      step: Step = match (rng.below(6), trial.model.is_removed) {
        (0, _) => :remove
        (1..=3, true) => :set_objective([75, 95, 99][rng.below(3)], [0, 95][rng.below(2)])
        else => if seed % 2 == 0 { likely_step(edit rng) } else { restless_step(edit rng) }
      }

      _ = trial.take_step(step)
    }

    trial.expect_removal_to_leave_nothing()
  }
}

test "a server that's retired weeks after its sign-off is still signed off once that has expired" {
  var trial = Trial()
  trial.report(:web, noon - 10, noon, 500, 0, has_bye: true)
  trial.move_clock(20 * one_day)
  _ = trial.take_step(:retire(:web))
  trial.move_clock(20 * one_day)
  for step in [Step.sign_off(:api, :no_time, 0, 1), :expire] { _ = trial.take_step(step) }

  expect trial.state.logbook.last_end("shop", "web") is none
  expect trial.model.server_line(:web) == "server name=web state=signed_off last=none missing=0"
}

test "a server's sign-off is forgotten with its place" {
  var trial = Trial()
  trial.report(:web, noon - 10, noon, 500, 0, has_bye: true)
  trial.move_clock(31 * one_day)
  for step in [Step.sign_off(:api, :no_time, 0, 1), :expire, :expect_server(:web), :retire(:web)] {
    _ = trial.take_step(step)
  }

  expect trial.model.server_line(:web) == "server name=web state=off_duty last=none missing=0"
}

test "with the clock set back, a return from a sign-off still stops at the last retirement" {
  var trial = Trial()
  steps: List<Step> = [
    :sign_off(:web, :no_time, -6, 1),
    :wait(:six_hours, -5),
    :retire(:web),
    :set_clock_back(:six_hours),
    :expect_server(:web),
    :wait(:six_hours, -1),
    :sign_off(:web, :no_time, -4, 1),
    :report(:web, :no_time, each(0, 2), 1, 500, 0),
    :wait(:no_time, -4),
  ]
  for step in steps { _ = trial.take_step(step) }

  expect trial.model.servers().starts_with("servers known=1 on_duty=0\n")
}
