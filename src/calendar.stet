// A date that's no later than the true one, even while the clock is wrong for up to a day. It moves
// on with the time that the collector has run for, and only follows a jump once that has lasted.
import server/store
import ./timeline { hour, Second }

// A jump is followed after one or two of these. It's a day, and an hour to spare.
const trial_length = 25 * hour

pub type Calendar {
  pub readonly trusted: Second = 0,

  // The present date, according to the reading in this trial that makes it earliest. A trial
  // outlasts a wrong date, so one of its readings is right.
  candidate: Second = 0,
  waited: Size = 0,  // How long this trial has run for.
}

pub Calendar is store.Row, Equal

pub fn Calendar.new() -> Calendar { Calendar {} }

// Whether it's on the safe side of the true time, when the clock has been ahead for `wrong_for`.
pub spec fn Calendar.is_safe(self, true_time: Int, wrong_for: Int) -> Bool {
  wrong_for >= 0 and @trusted <= true_time and (@candidate <= true_time or @waited <= wrong_for)
}

pub proof fn new_calendar_is_safe(true_time: Second, wrong_for: Size) {
  claim Calendar {}.is_safe(true_time, wrong_for)
}

// Takes a reading of the clock. At least `elapsed` seconds have really passed since the last one.
pub fn Calendar.observe(edit self, now: Second, elapsed: Size) {
  // **It stays safe,** whatever the clock says, unless that has been ahead for over 24 hours.
  claim every was_true: Int, was_wrong_for: Int, true_time: Int, wrong_for: Size {
    if (old self).is_safe(was_true, was_wrong_for)
        and true_time >= was_true + elapsed
        and (now <= true_time or was_wrong_for + elapsed <= wrong_for <= 24 * 60 * 60) {
      @is_safe(true_time, wrong_for)
    }
  }

  @trusted = min(now, @trusted + elapsed)
  @candidate = min(now, @candidate + elapsed)
  @waited += elapsed
  if @waited >= trial_length { self = Calendar { trusted: @candidate, candidate: now } }
}
