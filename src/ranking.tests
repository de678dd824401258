expect rank([]).is_empty()

test "teams that tie share a rank, and are listed by name" {
  totals =
    [("dee", 9), ("cy", 4), ("ann", 10), ("bo", 4)].map(((team, cost)) => Total { team, cost })
  expect rank(totals).map(it => "{it.rank} {it.team}") == ["1 bo", "1 cy", "3 dee", "4 ann"]
}

test "the standings are listed from best to worst" (totals: List<Total>) {
  expect rank(totals).map(it => it.rank).is_sorted()
}
