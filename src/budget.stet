// The arithmetic of an error budget.

pub type Percent = Decimal(4)

pub fn show_percent(percent: Percent) -> Text { percent.text().without_trailing_zeros() }

// The share of requests that are promised to succeed. A promise of 100% would have no budget.
pub type Target = Percent where 0 < it < 100

// A Percent's units are millionths of the whole.
pub const million = 1_000_000

// The quotas on reports keep a month's count well under this.
pub type Count = Int where 0 <= it <= 4_000_000_000_000_000_000

// How many requests succeeded, and how many failed.
pub data Counts { good: Count = 0, bad: Count = 0 }

pub fn Counts.total(self) -> Int { @good + @bad }

pub fn Counts.plus(self, more: Counts) -> Counts {
  claim result.good == @good + more.good and result.bad == @bad + more.bad

  Counts { good: @good + more.good, bad: @bad + more.bad }
}

// `allowed` is how many of the requests could fail, and `remaining` is how many more than did. It's
// negative once the promise is broken.
pub data Budget { allowed: Int, remaining: Int }

pub spec fn keeps_promise(target: Target, good: Int, bad: Int) -> Bool {
  good * 1_000_000 >= target.units * (good + bad)
}

pub fn Budget.new(target: Target, counts: Counts) -> Budget {
  claim result.remaining == result.allowed - counts.bad

  // **Exact.** If `remaining` more of the requests had failed, the promise would still be kept, and
  // one more would break it.
  claim keeps_promise(target, counts.good - result.remaining, counts.bad + result.remaining)
  claim not keeps_promise(
    target,
    counts.good - result.remaining - 1,
    counts.bad + result.remaining + 1,
  )

  // **No false comfort.** The budget is overspent exactly when the promise is broken, and there's
  // none without successes to earn it.
  claim (result.remaining >= 0) == keeps_promise(target, counts.good, counts.bad)
  claim if counts.good == 0 { result.remaining <= 0 }

  allowed = counts.total().mul_div(million - target.units, million, :floor) else never
  Budget { allowed, remaining: allowed - counts.bad }
}
