// Why one pass over the minutes finds every episode.
part of episodes

// Whether these are episodes, oldest first, and every minute that missed the target is in one.
spec fn are_all(found: [Episode], target: Target, minutes: [Minute]) -> Bool {
  every episode in found { is_episode(episode, target, minutes) }
    and every j in 0..found.size {
      every i in 0..j { found[i].span.to + 300 < found[j].span.from }
    }
    and every it in minutes {
      if misses(target, it) {
        any episode in found { episode.span.has(it.start) }
      }
    }
}

// Whether `lull` has the requests since the latest episode.
spec fn is_lull(lull: Counts, found: [Episode], minutes: [Minute]) -> Bool {
  if found.last() is some(latest) {
    history.is_sum(lull, minutes, latest.span.to, end_of_time + 60)
  } else {
    true
  }
}

spec fn comes_next(minutes: [Minute], next: Minute) -> Bool {
  next.start % 60 == 0 and every it in minutes { it.start % 60 == 0 and it.start < next.start }
}

// A later minute leaves an episode as it is, unless it's a miss that comes soon enough.
proof fn stays(episode: Episode, target: Target, minutes: [Minute], next: Minute) {
  require is_episode(episode, target, minutes), comes_next(minutes, next)
  require not misses(target, next) or next.start > episode.span.to + 300
  claim is_episode(episode, target, minutes + [next])
}

proof fn grows(
  was: Episode,
  episode: Episode,
  lull: Counts,
  target: Target,
  minutes: [Minute],
  next: Minute,
) {
  require is_episode(was, target, minutes),
    history.is_sum(lull, minutes, was.span.to, end_of_time + 60)
  require comes_next(minutes, next), misses(target, next), next.start <= was.span.to + 300
  require is_grown(was, episode, lull, next)
  claim is_episode(episode, target, minutes + [next])

  history.sums_join(minutes, was.span.from, was.span.to, end_of_time + 60)
  prove history.good_between(minutes, was.span.from, end_of_time + 60)
    == history.good_between(minutes, was.span.from, next.start + 60)
  prove history.bad_between(minutes, was.span.from, end_of_time + 60)
    == history.bad_between(minutes, was.span.from, next.start + 60)
}

spec fn is_grown(was: Episode, episode: Episode, lull: Counts, next: Minute) -> Bool {
  episode.span.from == was.span.from
    and episode.span.to == next.start + 60
    and episode.counts.good == was.counts.good + lull.good + next.counts.good
    and episode.counts.bad == was.counts.bad + lull.bad + next.counts.bad
}

proof fn after_a_good_minute(found: [Episode], target: Target, minutes: [Minute], next: Minute) {
  require are_all(found, target, minutes), comes_next(minutes, next), not misses(target, next)
  claim are_all(found, target, minutes + [next])

  prove every episode in found { is_episode(episode, target, minutes + [next]) } by {
    stays(episode, target, minutes, next)
  }
}

proof fn after_a_first_miss(
  found: [Episode],
  episode: Episode,
  target: Target,
  minutes: [Minute],
  next: Minute,
) {
  require are_all(found, target, minutes), comes_next(minutes, next), misses(target, next)
  require found.is_empty() or next.start > found[found.size - 1].span.to + 300
  require episode.span.from == next.start,
    episode.span.to == next.start + 60,
    episode.counts == next.counts
  claim are_all(found + [episode], target, minutes + [next])

  prove every earlier in found { is_episode(earlier, target, minutes + [next]) } by {
    stays(earlier, target, minutes, next)
  }
}

proof fn after_another_miss(
  was: [Episode],
  found: [Episode],
  lull: Counts,
  target: Target,
  minutes: [Minute],
  next: Minute,
) {
  require are_all(was, target, minutes),
    is_lull(lull, was, minutes),
    comes_next(minutes, next),
    misses(target, next)
  require was.size == found.size > 0, every i in 0..was.size - 1 { found[i] == was[i] }
  require next.start <= was[was.size - 1].span.to + 300,
    is_grown(was[was.size - 1], found[was.size - 1], lull, next)
  claim are_all(found, target, minutes + [next])

  last = was.size - 1
  prove every i in 0..last { is_episode(found[i], target, minutes + [next]) } by {
    stays(was[i], target, minutes, next)
  }

  grows(was[last], found[last], lull, target, minutes, next)
}

// Two episodes that share a moment are the same one.
proof fn is_unique(a: Episode, b: Episode, target: Target, minutes: [Minute]) {
  require history.is_in_order(minutes),
    is_episode(a, target, minutes),
    is_episode(b, target, minutes),
    a.span.has(b.span.from)
  claim a == b
}

proof fn none_is_left_out(found: [Episode], target: Target, minutes: [Minute]) {
  require history.is_in_order(minutes), are_all(found, target, minutes)
  claim every other: Episode {
    if is_episode(other, target, minutes) { found.has(other) }
  } by {
    // Its first minute is a miss, so some episode that was found has it.
    if found.first_where(episode => episode.span.has(other.span.from)) is some(episode) {
      is_unique(episode, other, target, minutes)
    }
  }
}
