// Each number is how many of a minute's 1,000 requests failed, where 10 may. Returns each episode's
// first minute, its length in minutes and its failures.
fn episodes_in(failures: [Int]) -> List<(Int, Int, Int)> {
  minutes = List.filled_by(failures.size, i => {
    Minute { start: i * minute, counts: Counts { good: 1_000 - failures[i], bad: failures[i] } }
  })

  costliest(99, minutes).map(episode => {
    (episode.span.from / minute, episode.span.length() / minute, Int(episode.counts.bad))
  })
}

test "failures that are within the target aren't an episode" {
  expect episodes_in([]) == []
  expect episodes_in([10, 10, 10]) == []
  expect episodes_in([10, 11, 10]) == [(1, 1, 11)]
}

test "a lull of five minutes is part of an episode, and a longer one ends it" {
  expect episodes_in([1, 20, 1, 1, 1, 1, 1, 30, 1]) == [(1, 7, 55)]
  expect episodes_in([1, 20, 1, 1, 1, 1, 1, 1, 30, 40]) == [(8, 2, 70), (1, 1, 20)]
}

test "the five with the most failures are listed, and the later wins a tie" {
  failures = [50, 20, 90, 50, 30, 70].flat_map(bad => [bad, 0, 0, 0, 0, 0, 0, 0, 0, 0])
  expect episodes_in(failures) == [(20, 1, 90), (50, 1, 70), (30, 1, 50), (0, 1, 50), (40, 1, 30)]
}
