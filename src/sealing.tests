import ./state { invite_only, is_allowed, opened }

const entry: Entry = Entry { team: "ann", sealed_at: Moment.epoch(), estimates: [] }

// A State whose one contest, "c", has that many entries.
fn with_entries(count: Int) -> State {
  var saved = opened()
  for team in 0..count { _ = saved.seal("c", "{team}", entry) }
  saved
}

test "a shortage of memory refuses a first entry, even for the last place, but no replacement" {
  var refused = with_entries(999), accepted = with_entries(999)
  expect seal_if_room(edit refused, "c", "ann", entry, is_short: true) fails error.Error {
    status: 507,
    ..,
  }

  seal_if_room(edit accepted, "c", "ann", entry, is_short: false)
  seal_if_room(edit accepted, "c", "ann", entry, is_short: true)
}

test "a shortage of memory leaves a full contest's refusal to its rule" {
  expect not is_allowed(with_entries(1_000), "bo", changed => {
    seal_if_room(edit changed, "c", "bo", entry, is_short: true) catch _ {
      panic("the 409 comes first")
    }
  })
}

test "a shortage of memory doesn't refuse an invited team" {
  var saved = invite_only()
  saved.invite("c", "ann")
  seal_if_room(edit saved, "c", "ann", entry, is_short: true)
}
