// The background work: it watches the clock, to learn which date can be trusted, and removes what
// has left the rolling month by that date.
import tasks
import server/rules
import ./names { Name }
import ./state { database, State }
import ./timeline { Second }

const reading_interval = 1m
const removal_interval = 1h
const batch_size = 5_000  // Reports wait while a batch is removed.
const save_timeout = 3s

// Runs until it's canceled.
pub fn run() { _ = tasks.all(watch_clock, remove_old_data) }

// Each reading is saved, so that a restart neither vouches for a date nor starts its trial again.
fn watch_clock() {
  var read_at = Clock.monotonic()
  while tasks.sleep(reading_interval) is :woke {
    previous = replace(edit read_at, Clock.monotonic())
    elapsed = (read_at - previous).seconds()
    save_change((edit state, now) => state.observe_clock(now, elapsed)) catch e {
      Log.line("can't save the date, so old data may stay for longer: {e}")
    }
  }
}

fn remove_old_data() {
  while tasks.sleep(removal_interval) is :woke {
    for service in database.state().services_to_expire() {
      expire(service) catch e {
        Log.line("can't remove old data, and will try again later: {e}")
        break
      }
    }
  }
}

fn expire(service: Name) {
  while not tasks.is_canceled() {
    is_done = save_change((edit state, now) => state.expire(service, now, batch_size))
    if is_done { return }
  }
}

// A shutdown waits for a change that has begun. It's made even if the store is full, since it's
// what frees room there.
fn save_change<T: Copy + Owned>(change: fn(edit State, Second) -> T) -> T {
  tasks.uncanceled(save_timeout, () => {
    database.change(rules.no_caller(), (state, tx) => {
      tx.allow_when_full()
      change(edit state, timeline.second(tx.now))
    })
  })
}
