// These tests break each rule in `State.rules` on purpose. The routes never do, so nothing else
// would notice if a rule were weakened or removed.

// Returns whether the rules let `user_id` make this edit. Olga is the organizer.
fn is_allowed(before: State, user_id: Str, make_edit: fn(edit State)) -> Bool {
  role = if user_id == "olga" { organizer_role } else { 0 }
  var after = copy before, tx = saved_state.fake_tx(user_id, Moment.epoch(), role: role)
  make_edit(edit after)
  saved_state.run_rules(before, after, edit tx)
  tx.broken_rule is none
}

fn add_contest(edit state: State) {
  state.contests.put("c", Contest { title: "Spring", queries: [] })
}

test "only an organizer can change a contest" {
  expect is_allowed(State {}, "olga", add_contest)
  expect not is_allowed(State {}, "ann", add_contest)
}

fn open_contest() -> State {
  var state = State {}
  add_contest(edit state)
  state
}

test "a contest stays as it was published" {
  expect not is_allowed(open_contest(), "olga", state => state.contests.remove("c"))
  expect not is_allowed(open_contest(), "olga", state => {
    _ = state.contests.update("c", contest => { contest.title = "Fall" })
  })
}
