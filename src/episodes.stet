// Finds the stretches of time that cost a budget the most.
import ./budget { Budget, Counts, Target }
import ./history { Minute }
import ./timeline { minute, Span }

const max_listed = 5

// Trouble that returns after no more than this is still the same episode.
const max_lull = 5 * minute

// An episode begins and ends with a minute that missed the target. `counts` has all of its
// requests, including those in its lulls.
pub data Episode { span: Span, counts: Counts }

// Returns the episodes with the most failures, worst first. Of two that tie, the later comes first.
pub fn costliest(target: Target, minutes: [Minute]) -> List<Episode> {
  var episodes = find_all(target, minutes)
  episodes.sort_by(episode => (-episode.counts.bad, -episode.span.from))
  episodes.truncate(max_listed)
  episodes
}

// `minutes` is oldest first.
fn find_all(target: Target, minutes: [Minute]) -> List<Episode> {
  var episodes = List<Episode>(), lull = Counts {}
  for Minute { start, counts } in minutes {
    if Budget(target, counts).remaining >= 0 {
      lull = lull.plus(counts)
      continue
    }

    if edit episodes.last() is some(latest) and start - latest.span.to <= max_lull {
      latest.span.to = start + minute
      latest.counts = latest.counts.plus(lull).plus(counts)
    } else {
      episodes.push(Episode { span: Span { from: start, to: start + minute }, counts })
    }

    lull = Counts {}
  }

  episodes
}
