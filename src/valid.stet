// What's true of the stored data after every change. It's proved, and never checked as the server
// runs.
part of state

// Only claims can call a spec function, so these two show nothing to a route.
pub spec fn State.truth(self, id: Str) -> List<Counts>? {
  stored = try @truths.row(id)
  stored.read(private_rows.read_as(id))
}

pub spec fn State.entry(self, id: Str, team_id: Str) -> Entry? {
  stored = try @entries.row((id, team_id))
  stored.read(private_rows.read_as(team_id))
}

// A contest's true counts, and each entry in it, have one set of counts for each of its queries.
pub spec fn State.has_counts_for_each_query(self) -> Bool {
  (every id: Text {
    if @contests.row(id) is some(contest) { @truth(id)?.size == contest.queries.size }
  })
    and every key: (Text, Text) {
      if @entries.row(key) is not none {
        @contests.row(key.0) is some(contest)
          and @entry(key.0, key.1)?.estimates.size == contest.queries.size
      }
    }
}

pub spec fn State.is_valid(self) -> Bool { @has_counts_for_each_query() }

pub proof fn new_state_is_valid() { claim State {}.is_valid() }
