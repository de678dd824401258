expect rank([]).is_empty()

// Every query's best cost is 0.
fn ranked(scoring: Scoring, teams: [(Text, List<Int>)]) -> List<Standing> {
  rank(teams.map(((team, costs)) => total_for(team, scoring, costs, costs.map(_ => 0))))
}

fn places(standings: [Standing]) -> List<Text> { standings.map(it => "{it.rank} {it.team}") }

test "teams that tie share a rank, and are listed by name" {
  standings = ranked(each(Scoring.all), [("dee", [9]), ("cy", [4]), ("ann", [10]), ("bo", [4])])
  expect places(standings) == ["1 bo", "1 cy", "3 dee", "4 ann"]
}

test "a tie under one scoring needn't be one under the other" {
  teams: List<(Text, List<Int>)> = [("ann", [0, 15]), ("bo", [3, 3]), ("cy", [6, 0])]
  expect places(ranked(:sum, teams)) == ["1 bo", "1 cy", "3 ann"]
  expect places(ranked(:ratio, teams)) == ["1 cy", "2 ann", "2 bo"]
}

test "ratios that differ by one part in 10^25 don't tie, though they show the same score" {
  dear = List.filled(48, 7_000_000_000_000)
  even = dear + [6_999_999_999_999, 6_999_999_999_999]
  uneven = dear + [7_000_000_000_000, 6_999_999_999_998]
  standings = ranked(:ratio, [("ann", even), ("bo", uneven), ("cy", uneven.reversed())])
  expect places(standings) == ["1 bo", "1 cy", "3 ann"]
  expect standings[0].score == standings[2].score
}

test "the standings are listed from best to worst" (totals: List<Total>) {
  expect rank(totals).map(it => it.rank).is_sorted()
}
