// Invite-only contests.
import tasks
import server/scenarios { anonymous, as_user, start }
import ../state
import ./helpers {
  any_entry, credentials, Draft, invite, is_refused, log_in, perfect_entry, poor_entry, publish,
  shop_only, sign_up, sign_up_teams, try_log_in, with_server,
}

with scenarios

test "only the teams that an organizer invited can enter, even after a restart" {
  with_server(() => {
    (olga, ann, bob) = (log_in("olga"), sign_up("ann"), sign_up("bob"))
    uni_bob = sign_up("bob@uni.example")
    contest = publish(olga, Draft { ..shop_only, invite_only: true })
    expect is_refused(ann.put("{contest}/entry", poor_entry), 403, "not_invited")
    expect ann.get("{contest}/entry").status() == 404
    expect invite(ann, contest, "ann").status() == 403
    for name in ["ANN", "ann", "bob@uni.example"] {
      expect invite(olga, contest, name).status() == 204
    }

    for name in ["nobody", "olga"] {
      reply = invite(olga, contest, name)
      expect reply.status() == 400 and reply.text_at("field") == "team"
    }

    start([])
    expect ann.put("{contest}/entry", poor_entry).status() == 200
    expect uni_bob.put("{contest}/entry", perfect_entry).status() == 200
    expect is_refused(bob.put("{contest}/entry", perfect_entry), 403, "not_invited")
    expect olga.post("{contest}/close", "").status() == 204
    expect bob.get("{contest}/ranking").json_at("standings")
      == `[{"rank":1,"team":"bob@uni.example","cost":790},{"rank":2,"team":"ann","cost":5090}]`
  })
}

test "an invitation is for one contest alone" {
  with_server(() => {
    (olga, ann, draft) = (log_in("olga"), sign_up("ann"), Draft { invite_only: true })
    (invited_to, other) = (publish(olga, draft), publish(olga, draft))
    expect invite(olga, invited_to, "ann").status() == 204
    expect ann.put("{invited_to}/entry", any_entry).status() == 200
    expect is_refused(ann.put("{other}/entry", any_entry), 403, "not_invited")
  })
}

test "nobody is invited to a contest that's open to all, or that has closed" {
  with_server(() => {
    (olga, bob) = (log_in("olga"), sign_up("bob"))
    (open_to_all, closed) = (publish(olga), publish(olga, Draft { invite_only: true }))
    expect olga.post("{closed}/close", "").status() == 204
    expect is_refused(invite(olga, closed, "bob"), 409, "closed")
    expect is_refused(invite(olga, open_to_all, "bob"), 409, "not_invite_only")
    expect bob.put("{open_to_all}/entry", any_entry).status() == 200
  })
}

test "a team is invited by just the names that it can log in with" {
  with_server(() => {
    olga = log_in("olga")
    for name in ["ann", "Zoë", "bob@uni.example", "ΟΔΟΣ", "two words"] {
      expect anonymous().post("/join", credentials(name, "team password")).status() == 200
    }

    for (name, is_team) in [
      ("ANN", true),
      (" ann ", true),
      ("ZOË", true),
      ("zoe\u{308}", true),
      ("BOB@uni.EXAMPLE", true),
      ("οδος", true),
      ("Two Words", true),
      ("аnn", false),  // with a Cyrillic "а"
      ("bob", false),
      ("olga", false),
      ("OLGA", false),
      ("", false),
      ("ann\0", false),
      ("a".repeat(60_000), false),
    ] {
      contest = publish(olga, Draft { invite_only: true })
      invited = invite(olga, contest, name)
      login = try_log_in(name, "team password")
      expect (login.status() == 200) == is_team
      if is_team {
        expect invited.status() == 204
        team = as_user("team").with_login(login)
        expect team.put("{contest}/entry", any_entry).status() == 200
      } else {
        expect invited.status() == 400 and invited.text_at("field") == "team"
      }
    }
  })
}

test "an invitation or an entry that's bad is told so first" {
  with_server(() => {
    (olga, ann) = (log_in("olga"), sign_up("ann"))
    contest = publish(olga, Draft { invite_only: true })
    expect ann.put("{contest}/entry", `{"estimates":{}}`).status() == 400
    expect is_refused(olga.put("{contest}/entry", any_entry), 403, "organizer")
    expect invite(olga, "/contests/nothing", "nobody").status() == 404
    expect olga.post("{contest}/withdraw", "").status() == 204
    expect invite(olga, contest, "nobody").status() == 400
  })
}

test "strangers can't use up the places in an invite-only contest" {
  set_time_limit(5m)

  with_server(() => {
    (olga, ann, body) = (log_in("olga"), sign_up("ann"), any_entry)
    contest = publish(olga, Draft { invite_only: true })
    expect invite(olga, contest, "ann").status() == 204
    for stranger in sign_up_teams(state.max_teams) {
      expect is_refused(stranger.put("{contest}/entry", body), 403, "not_invited")
    }

    expect ann.put("{contest}/entry", body).status() == 200
  })
}

test "each of 1,000 invited teams has a place, and no more can be invited" {
  set_time_limit(5m)

  with_server(() => {
    olga = log_in("olga")
    contest = publish(olga, Draft { invite_only: true })
    teams = sign_up_teams(state.max_teams + 1)
    for team in teams[2..] { expect invite(olga, contest, team.name).status() == 204 }

    // Two teams are invited to the last place at once.
    statuses = tasks.map(teams[..2], team => invite(olga, contest, team.name).status())
    expect statuses.sorted() == [204, 409]
    expect invite(olga, contest, "TEAM2").status() == 204

    for number, team in teams {
      expect team.put("{contest}/entry", any_entry).status()
        == if statuses.get(number) == 409 { 403 } else { 200 }
    }
  })
}
