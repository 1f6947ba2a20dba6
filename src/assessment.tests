import ./budget { Counts }
import ./reports { Report }
import ./state { Objective }
import ./timeline { Span }

const noon: Second = 1_799_236_800  // 2027-01-06T12:00:00Z

fn shop() -> State {
  var state = State()
  state.set_objective("shop", Objective { target: 99.9 })
  state
}

// Reports on the minute that begins `minutes` after noon, as soon as it has ended.
fn State.hear(edit self, minutes: Int, good: Int, bad: Int, server: Name = "web") {
  span = Span { from: noon + 60 * minutes, to: noon + 60 * minutes + 60 }
  @record(Report { service: "shop", server, span, counts: Counts { good, bad } }, now: span.to)
}

// Returns the reply's lines that begin with a word.
fn State.lines(self, word: Str, now: Second) -> List<Text> {
  reply = assess(self, "shop", now).reply()
  reply.lines().filter(line => line.starts_with(word)).map(line => Text(line))
}

test "the reply has the verdict and the budget" {
  var state = shop()
  state.hear(0, 9_996, 4)
  expect assess(state, "shop", noon + 60).reply() == """
    ALLOW
    objective target=99.9%
    requests good=9996 bad=4
    excused good=0 bad=0
    budget allowed=10 remaining=6
    END
    """
}

test "a failure counts until its whole minute is thirty days old" {
  var state = shop()
  state.hear(0, 0, 50)
  state.hear(1, 10_000, 0)
  expect state.lines("budget", noon + month + 59) == ["budget allowed=10 remaining=-40"]
  expect state.lines("budget", noon + month + 60) == ["budget allowed=10 remaining=10"]
}

test "setting the clock back doesn't hide a failure" {
  var state = shop()
  state.hear(0, 0, 50)
  expect state.lines("requests", noon - 3_600) == ["requests good=0 bad=50"]
}

test "requests during maintenance are left out, both good and bad" {
  var state = shop()
  _ = state.declare_maintenance("shop", Span { from: noon + 60, to: noon + 150 }, noon)
  state.hear(0, 1_000, 0)
  state.hear(1, 500, 500)
  state.hear(2, 999, 1)  // Only half of this one is in maintenance.
  expect state.lines("requests", noon + 180) == ["requests good=1999 bad=1"]
  expect state.lines("excused", noon + 180) == ["excused good=500 bad=500"]
  expect state.lines("maintenance", noon + 180)
    == ["maintenance from=2027-01-06T12:01:00Z to=2027-01-06T12:02:30Z"]
}
