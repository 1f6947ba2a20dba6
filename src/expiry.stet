// Removes what has left the rolling month, in the background.
import tasks
import server/rules
import ./names { Name }
import ./state { database }
import ./timeline

const interval = 1h
const batch_size = 5_000  // Reports wait while a batch is removed.
const save_timeout = 3s

// Runs until it's canceled.
pub fn run() {
  while tasks.sleep(interval) is :woke {
    for service in database.state().services_to_expire() {
      expire(service) catch e {
        Log.line("can't remove old data, and will try again later: {e}")
        break
      }
    }
  }
}

fn expire(service: Name) {
  while not tasks.is_canceled() {
    // A shutdown waits for a batch that has begun.
    is_done = tasks.uncanceled(save_timeout, () => {
      database.change(rules.no_caller(), (state, tx) => {
        tx.allow_when_full()
        state.expire(service, timeline.second(tx.now), batch_size)
      })
    })

    if is_done { return }
  }
}
