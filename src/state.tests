// These tests break each rule in `State.rules` on purpose. The routes never do, so nothing else
// would notice if a rule were weakened or removed.

// Returns whether the rules let `user_id` make this edit. Olga is the organizer.
pub fn is_allowed(before: State, user_id: Str, make_edit: fn(edit State)) -> Bool {
  role = if user_id == "olga" { organizer_role } else { 0 }
  var after = copy before, tx = saved_state.fake_tx(user_id, Moment.epoch(), role: role)
  make_edit(edit after)
  saved_state.run_rules(before, after, edit tx)
  tx.broken_rule is none
}

fn add_contest(edit state: State) {
  state.contests.put("c", Contest { title: "Spring", queries: [] })
  state.truths.put("c", Private("c", List<Counts>()))
}

fn close(edit state: State) {
  _ = state.contests.update("c", it => { it.is_closed = true })
  put_ranking(edit state, 0)
}

fn withdraw(edit state: State) {
  _ = state.contests.update("c", it => { it.is_withdrawn = true })
}

fn put_ranking(edit state: State, best_cost: Int) {
  state.rankings.put("c", Ranking { best_cost, standings: [] })
}

pub fn opened() -> State {
  var state = State {}
  add_contest(edit state)
  state
}

fn closed() -> State {
  var state = opened()
  close(edit state)
  state
}

fn withdrawn() -> State {
  var state = opened()
  withdraw(edit state)
  state
}

test "only an organizer can change a contest" {
  expect is_allowed(State {}, "olga", add_contest) and not is_allowed(State {}, "ann", add_contest)
  expect is_allowed(opened(), "olga", close) and not is_allowed(opened(), "ann", close)
  expect is_allowed(opened(), "olga", withdraw) and not is_allowed(opened(), "ann", withdraw)
}

test "a contest starts open, and its only change is to end, once" {
  expect not is_allowed(State {}, "olga", state => {
    add_contest(edit state)
    close(edit state)
  })

  expect not is_allowed(State {}, "olga", state => {
    add_contest(edit state)
    withdraw(edit state)
  })

  expect not is_allowed(withdrawn(), "olga", state => {
    _ = state.contests.update("c", it => { it.is_withdrawn = false })
    close(edit state)
  })

  expect not is_allowed(closed(), "olga", state => {
    _ = state.contests.update("c", it => { it.is_closed = false })
    withdraw(edit state)
  })

  expect not is_allowed(withdrawn(), "olga", add_contest)
  expect not is_allowed(closed(), "olga", add_contest)
  expect not is_allowed(opened(), "olga", state => state.contests.remove("c"))
  expect not is_allowed(opened(), "olga", state => {
    _ = state.contests.update("c", contest => { contest.title = "Fall" })
  })

  expect not is_allowed(opened(), "olga", state => {
    _ = state.contests.update("c", contest => { contest.scoring = :ratio })
    close(edit state)
  })

  expect not is_allowed(closed(), "olga", state => {
    _ = state.contests.update("c", contest => { contest.open_results = true })
  })
}

test "true counts come with their contest, and never change" {
  other: List<Counts> = [[1; 256]]
  expect not is_allowed(opened(), "olga", state => state.truths.put("c", Private("c", other)))
  expect not is_allowed(opened(), "olga", state => state.truths.put("d", Private("d", other)))
  expect not is_allowed(opened(), "olga", state => state.truths.remove("c"))
  expect not is_allowed(State {}, "olga", state => {
    add_contest(edit state)
    state.truths.remove("c")
  })
}

fn seal(edit state: State, team_id: Str, owner: Str) {
  entry = Entry { team: team_id, sealed_at: Moment.epoch(), estimates: [] }
  state.entries.put(("c", team_id), Private(owner, entry))
}

test "an entry is sealed by its own team, and never removed" {
  expect is_allowed(opened(), "ann", state => seal(edit state, "ann", "ann"))
  expect not is_allowed(opened(), "bo", state => seal(edit state, "ann", "ann"))
  expect not is_allowed(opened(), "ann", state => seal(edit state, "ann", "bo"))
  expect not is_allowed(opened(), "olga", state => seal(edit state, "olga", "olga"))

  var entered = opened()
  seal(edit entered, "ann", "ann")
  expect not is_allowed(entered, "ann", state => state.entries.remove(("c", "ann")))
}

test "an entry can only change while its contest is open" {
  expect not is_allowed(closed(), "ann", state => seal(edit state, "ann", "ann"))
  expect not is_allowed(withdrawn(), "ann", state => seal(edit state, "ann", "ann"))
  expect not is_allowed(State {}, "ann", state => seal(edit state, "ann", "ann"))
}

pub fn invite_only() -> State {
  var state = opened()
  _ = state.contests.update("c", it => { it.invite_only = true })
  state
}

fn invite(edit state: State, team_id: Str) { state.invitations.put(("c", team_id), Invitation {}) }

test "only an invited team can enter an invite-only contest" {
  var contest = invite_only()
  invite(edit contest, "ann")
  contest.invitations.put(("d", "bo"), Invitation {})
  expect is_allowed(contest, "ann", state => seal(edit state, "ann", "ann"))
  expect not is_allowed(contest, "bo", state => seal(edit state, "bo", "bo"))
  expect not is_allowed(contest, "olga", state => {
    _ = state.contests.update("c", it => { it.invite_only = false })
  })
}

test "an organizer invites a team to an open invite-only contest, for good" {
  expect is_allowed(invite_only(), "olga", state => invite(edit state, "ann"))
  expect not is_allowed(invite_only(), "ann", state => invite(edit state, "ann"))

  var invited = invite_only(), judged = invite_only(), given_up = invite_only()
  invite(edit invited, "ann")
  expect not is_allowed(invited, "olga", state => state.invitations.remove(("c", "ann")))

  close(edit judged)
  withdraw(edit given_up)
  for contest in [State {}, opened(), judged, given_up] {
    expect not is_allowed(contest, "olga", state => invite(edit state, "ann"))
  }
}

test "a contest has at most 1,000 invitations" {
  var contest = invite_only()
  for team in 0..999 { invite(edit contest, "{team}") }
  expect is_allowed(contest, "olga", state => invite(edit state, "ann"))

  invite(edit contest, "ann")
  expect not is_allowed(contest, "olga", state => invite(edit state, "bo"))
}

test "a contest has at most 1,000 teams" {
  var contest = opened()
  for team in 0..999 { seal(edit contest, "{team}", "{team}") }
  expect is_allowed(contest, "ann", state => seal(edit state, "ann", "ann"))

  seal(edit contest, "ann", "ann")
  expect not is_allowed(contest, "bo", state => seal(edit state, "bo", "bo"))
}

test "a ranking is saved as its contest closes, and never changes" {
  expect not is_allowed(opened(), "olga", state => put_ranking(edit state, 0))
  expect not is_allowed(withdrawn(), "olga", state => put_ranking(edit state, 0))
  expect not is_allowed(closed(), "olga", state => put_ranking(edit state, 1))
  expect not is_allowed(closed(), "olga", state => state.rankings.remove("c"))
  expect not is_allowed(opened(), "olga", state => {
    close(edit state)
    state.rankings.remove("c")
  })
}
