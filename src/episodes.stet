// Finds the stretches of time that cost a budget the most.
part proofs/episodes

import ./budget { Budget, Counts, Target }
import ./history { Minute }
import ./timeline { end_of_time, minute, Span }

const max_listed = 5

// Trouble that returns after no more than this is still the same episode.
const max_lull = 5 * minute

// An episode begins and ends with a minute that missed the target. `counts` has all of its
// requests, including those in its lulls.
pub data Episode { span: Span, counts: Counts }

spec fn misses(target: Target, it: Minute) -> Bool {
  not budget.keeps_promise(target, it.counts.good, it.counts.bad)
}

// Whether a minute that begins from `first` through `last` missed the target.
spec fn has_miss(target: Target, minutes: [Minute], first: Int, last: Int) -> Bool {
  any it in minutes { first <= it.start <= last and misses(target, it) }
}

// What README.md calls an episode. After a lull of five minutes, the next miss begins 360 seconds
// after the last one did.
pub spec fn is_episode(episode: Episode, target: Target, minutes: [Minute]) -> Bool {
  (first, last) = (episode.span.from, episode.span.to - 60)
  has_miss(target, minutes, first, first)
    and has_miss(target, minutes, last, last)
    and not has_miss(target, minutes, first - 360, first - 1)
    and not has_miss(target, minutes, last + 1, last + 360)
    and has_no_long_lull(target, minutes, first, last)
    and history.is_sum(episode.counts, minutes, first, last + 60)
}

spec fn has_no_long_lull(target: Target, minutes: [Minute], first: Int, last: Int) -> Bool {
  every it in minutes {
    if first <= it.start <= last and misses(target, it) {
      (it.start == first or has_miss(target, minutes, it.start - 360, it.start - 1))
        and (it.start == last or has_miss(target, minutes, it.start + 1, it.start + 360))
    }
  }
}

// Of two that tie, the later comes first.
spec fn is_costlier(a: Episode, b: Episode) -> Bool {
  a.counts.bad > b.counts.bad or (a.counts.bad == b.counts.bad and a.span.from > b.span.from)
}

// Whether these are up to five episodes, worst first, and any other is less costly than five of
// them.
pub spec fn are_costliest(listed: [Episode], target: Target, minutes: [Minute]) -> Bool {
  listed.size <= 5
    and every episode in listed { is_episode(episode, target, minutes) }
    and every j in 0..listed.size {
      every i in 0..j { is_costlier(listed[i], listed[j]) }
    }
    and every other: Episode {
      if is_episode(other, target, minutes) and not listed.has(other) {
        listed.size == 5 and is_costlier(listed[4], other)
      }
    }
}

pub fn costliest(target: Target, minutes: [Minute]) -> List<Episode> {
  proved require history.is_in_order(minutes)
  claim are_costliest(result, target, minutes)

  // No bad minute goes unmentioned, unless the list is full.
  claim result.size == 5 or every it in minutes {
    if misses(target, it) {
      any episode in result { episode.span.has(it.start) }
    }
  }

  var episodes = find_all(target, minutes)
  proof none_is_left_out(episodes, target, minutes)
  episodes.sort_by(episode => (-episode.counts.bad, -episode.span.from))
  episodes.truncate(max_listed)
  episodes
}

fn find_all(target: Target, minutes: [Minute]) -> List<Episode> {
  proved require history.is_in_order(minutes)
  claim are_all(result, target, minutes)

  var episodes = List<Episode>(), lull = Counts {}
  for done, Minute { start, counts } in minutes {
    invariant are_all(episodes, target, minutes[..done])
    invariant is_lull(lull, episodes, minutes[..done])

    spec was = episodes
    spec earlier = minutes[..done]
    spec next = minutes[done]
    prove minutes[..done + 1] == earlier + [next] and comes_next(earlier, next)
    if Budget(target, counts).remaining >= 0 {
      lull = lull.plus(counts)
      proof after_a_good_minute(was, target, earlier, next)
      continue
    }

    if edit episodes.last() is some(latest) and start - latest.span.to <= max_lull {
      latest.span.to = start + minute
      latest.counts = latest.counts.plus(lull).plus(counts)
      proof after_another_miss(was, episodes, lull, target, earlier, next)
    } else {
      episodes.push(Episode { span: Span { from: start, to: start + minute }, counts })
      proof after_a_first_miss(was, episodes[was.size], target, earlier, next)
    }

    lull = Counts {}
  }

  episodes
}
