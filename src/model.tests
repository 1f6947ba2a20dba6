// Compares the collector with a slow model, written from README.md, that keeps every report and
// looks at every second. Times here are offsets from noon.
import ./assessment
import ./commands
import ./reports
import ./state { State }
import ./timeline

const noon = 1_799_236_800  // 2027-01-06T12:00:00Z

// Time moves in ticks of 20 seconds, so that spans often touch and overlap.
const tick = 20

type Host = web | api
type Offset = Int where -6 <= it <= 2
type Length = Int where 1 <= it <= 6
type Requests = Int where 0 <= it <= 500

type Step =
  | wait(Length)
  | report(Host, Offset, Length, good: Requests, bad: Requests)
  | declare(Offset, Length)
  | cancel(Offset, Length)
  | retire(Host)

type Model {
  now: Int = 0,
  retired_at: Map<Host, Int> = Map(),
  maintenance: Set<Int> = Set(),
  reported: Set<(Host, Int)> = Set(),
  counted: List<(Int, Int)> = [],
  excused: List<(Int, Int)> = [],
}

fn seconds(from: Int, to: Int) -> List<Int> { List.filled_by(to - from, i => from + i) }

fn Model.report(edit self, host: Host, from: Int, to: Int, good: Int, bad: Int) {
  span = seconds(from, to)
  if to > @now + 30 or span.any(at => @reported.has((host, at))) { return }
  @reported.extend(span.map(at => (host, at)))
  if span.all(at => @maintenance.has(at)) {
    @excused.push((good, bad))
  } else {
    @counted.push((good, bad))
  }
}

fn Model.lines(self) -> List<Text> {
  good = @counted.sum(it => it.0)
  bad = @counted.sum(it => it.1)
  allowed = (good + bad) / 4
  var expected = 0, missing = 0
  for host in Host.all {
    for at in -200..@now - 60 {
      if @maintenance.has(at) or (@retired_at.get(host) is some(end) and at >= end) { continue }
      expected += 1
      if not @reported.has((host, at)) { missing += 1 }
    }
  }

  [
    "requests good={good} bad={bad}",
    "excused good={@excused.sum(it => it.0)} bad={@excused.sum(it => it.1)}",
    "budget allowed={allowed} remaining={allowed - bad}",
    "coverage window=30d expected={expected} missing={missing}",
  ]
}

// A refusal discards the change's edits, as it does in the store.
fn State.command(edit self, line: Str, now: Int) {
  :change(change) = commands.parse(line, noon + now) else panic("that's not a change")
  var draft = copy self
  _ = commands.apply(edit draft, change, noon + now) catch _ { return }
  self = draft
}

fn State.report(edit self, text: Str, now: Int) {
  var draft = copy self
  draft.record(reports.parse(text) else panic("that's not a report"), noon + now) catch _ { return }
  self = draft
}

fn times(from: Int, to: Int) -> Text { "{timeline.show(noon + from)} {timeline.show(noon + to)}" }

fn take_step(edit state: State, edit model: Model, step: Step) {
  now = model.now
  match step {
    :wait(ticks) => model.now += ticks * tick
    :report(host, offset, ticks, good, bad) => {
      from = now + offset * tick
      to = from + ticks * tick

      // Only late reports come from a retired server here. roster.tests has one that returns.
      if model.retired_at.get(host) is some(end) and from >= end { return }
      state.report("shop {host.name} {noon + from} {noon + to} {good} {bad}", now)
      model.report(host, from, to, good, bad)
    }
    :declare(offset, ticks) | :cancel(offset, ticks) => {
      from = now + offset * tick
      to = from + ticks * tick
      is_declared = step is :declare(_, _)
      state.command(
        "{if is_declared { "MAINTENANCE" } else { "CANCEL" }} shop {times(from, to)}",
        now,
      )
      for at in max(from, now)..to {
        if is_declared { model.maintenance.add(at) } else { model.maintenance.swap_remove(at) }
      }
    }
    :retire(host) => {
      state.command("RETIRE shop {host.name}", now)
      _ = model.retired_at.get_or_insert(host, now)
    }
  }
}

test "the budget and the coverage agree with a plain model" (steps: List<Step>) {
  var state = State(), model = Model {}
  state.command("OBJECTIVE shop 75", 0)
  for host in Host.all { state.command("EXPECT shop {host.name}", -200) }
  for step in steps { take_step(edit state, edit model, step) }

  take_step(edit state, edit model, :wait(6))
  reply = assessment.assess(state, "shop", noon + model.now).reply()
  for line in model.lines() { expect reply.contains("\n{line}\n") }
}
