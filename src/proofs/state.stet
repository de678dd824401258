// Why a change to one contest leaves the others' rankings right.
part of state

spec fn is_same_contest(before: State, after: State, id: Str) -> Bool {
  after.contests.row(id) == before.contests.row(id)
    and after.truth(id) == before.truth(id)
    and every team_id: Text { after.entry(id, team_id) == before.entry(id, team_id) }
}

proof fn ranking_stays(before: State, after: State, id: Str, ranking: Ranking) {
  require is_same_contest(before, after, id), before.is_ranking_of(id, ranking)
  claim after.is_ranking_of(id, ranking)
}

proof fn other_rankings_stay(before: State, after: State, changed: Str) {
  require every id: Text { id == changed or is_same_contest(before, after, id) }
  claim every id: Text {
    if id != changed
        and before.rankings.row(id) is some(ranking)
        and before.is_ranking_of(id, ranking) {
      after.is_ranking_of(id, ranking)
    }
  }
}
