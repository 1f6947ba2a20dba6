// Removes what has left the rolling month, in the background.
import tasks
import server/rules
import ./names { Name }
import ./state { database }
import ./timeline

const reading_interval = 1m
const removal_interval = 1h
const batch_size = 5_000  // Reports wait while a batch is removed.
const save_timeout = 3s

// Runs until it's canceled.
pub fn run() { _ = tasks.all(watch_clock, remove_old_data) }

// Each reading is saved, so that a restart neither vouches for a date nor starts its trial again.
fn watch_clock() {
  var read_at = Clock.monotonic()
  while tasks.sleep(reading_interval) is :woke {
    previous = replace(edit read_at, Clock.monotonic())
    save_reading((read_at - previous).seconds()) catch e {
      Log.line("can't save the date, so old data may stay for longer: {e}")
    }
  }
}

fn save_reading(elapsed: Size) {
  tasks.uncanceled(save_timeout, () => {
    database.change(rules.no_caller(), (state, tx) => {
      tx.allow_when_full()
      state.observe_clock(timeline.second(tx.now), elapsed)
    })
  })
}

fn remove_old_data() {
  while tasks.sleep(removal_interval) is :woke {
    for service in database.state().services_to_expire() {
      expire(service) catch e {
        Log.line("can't remove old data, and will try again later: {e}")
        break
      }
    }
  }
}

fn expire(service: Name) {
  while not tasks.is_canceled() {
    // A shutdown waits for a batch that has begun.
    is_done = tasks.uncanceled(save_timeout, () => {
      database.change(rules.no_caller(), (state, tx) => {
        tx.allow_when_full()
        state.expire(service, timeline.second(tx.now), batch_size)
      })
    })

    if is_done { return }
  }
}
