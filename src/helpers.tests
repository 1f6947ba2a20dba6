import ./names { Name }
import ./state { State }
import ./timeline { hour, Second }

// Runs expiry on a collector whose date has lasted for two days. Returns whether it finished.
pub fn expire_on_trusted_date(
  edit state: State,
  service: Name,
  now: Second,
  batch_size: Size,
) -> Bool {
  for ago in [25 * hour, 0] { state.observe_clock(max(now - ago, 0), elapsed: 25 * hour) }
  state.expire(service, now, batch_size)
}
