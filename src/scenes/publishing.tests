// Publishing a contest, and showing and listing it.
import server/scenarios { anonymous }
import ./helpers {
  Draft, fields, log_in, path_of, publish, SentQuery, shop, shop_only, sign_up, with_server,
}

with scenarios

test "only an organizer can create a contest" {
  with_server(() => {
    expect anonymous().post("/contests", Draft {}.body()).status() == 401
    expect sign_up("ann").post("/contests", Draft {}.body()).status() == 403
    expect log_in("olga").post("/contests", Draft {}.body()).status() == 201
  })
}

test "a team is shown each query and the steps to estimate" {
  with_server(() => {
    (contest, ann) = (publish(log_in("olga")), sign_up("ann"))
    shown = ann.get(contest)
    expect shown.text_at("queries.0.description") == "select …"
    expect shown.json_at("queries.0.joins") == `[["c","o"],["o","i"]]`
    expect shown.json_at("queries.1.steps") == `["a+r","r+m","a+r+m"]`
    expect ann.get("/contests/nothing").status() == 404
  })
}

test "a contest shows its scoring and whether its results are open, which default to sum and private" {
  with_server(() => {
    (olga, ann) = (log_in("olga"), sign_up("ann"))
    options: List<Text> = ["scoring", "open_results"]
    for (draft, shown) in [
      (Draft {}, `"sum" false`),
      (Draft { scoring: :ratio, open_results: true }, `"ratio" true`),
    ] {
      published = olga.post("/contests", draft.body())
      for reply in [published, ann.get(path_of(published))] {
        expect fields(reply, options) == shown
      }

      expect fields(ann.get("/contests"), options, "contests.0.") == shown
    }
  })
}

test "every account is shown whether a contest is invite-only, and whether it was withdrawn" {
  invite_only = each(false, true)
  with_server(() => {
    (olga, ann) = (log_in("olga"), sign_up("ann"))
    flags: List<Text> = ["is_closed", "is_withdrawn", "invite_only"]
    published =
      olga.post("/contests", Draft { invite_only: if invite_only { true } else { none } }.body())
    contest = path_of(published)
    expect fields(published, flags) == "false false {invite_only}"
    expect fields(ann.get("/contests"), flags, "contests.0.") == "false false {invite_only}"

    expect olga.post("{contest}/withdraw", "").status() == 204
    expect fields(ann.get("/contests"), flags, "contests.0.") == "false true {invite_only}"
    expect fields(ann.get(contest), flags) == "false true {invite_only}"
  })
}

test "a contest and the list both say how it has ended" {
  with_server(() => {
    olga = log_in("olga")
    (withdrawn, closed, open) = (publish(olga), publish(olga), publish(olga))
    expect olga.post("{withdrawn}/withdraw", "").status() == 204
    expect olga.post("{closed}/close", "").status() == 204

    list = olga.get("/contests")
    for at, contest in [open, closed, withdrawn] {
      for (field, expected) in [
        ("is_closed", contest == closed),
        ("is_withdrawn", contest == withdrawn),
      ] {
        expect olga.get(contest).json_at(field) == "{expected}"
        expect list.json_at("contests.{at}.{field}") == "{expected}"
      }
    }
  })
}

test "contests are listed in pages, newest first" {
  with_server(() => {
    olga = log_in("olga")
    (older, newer) = (publish(olga), publish(olga))
    first = olga.get("/contests?limit=1")
    second = olga.get("/contests?limit=1&from={first.text_at("next")}")
    expect newer.ends_with(first.text_at("contests.0.id"))
    expect older.ends_with(second.text_at("contests.0.id"))
  })
}

test "a page lists 50 contests, or up to 200 if asked, and only to an account" {
  with_server(() => {
    olga = log_in("olga")
    contests = List.filled_by(51, _ => publish(olga, shop_only))
    first = olga.get("/contests")
    expect first.int_at("contests.size") == 50

    last = olga.get("/contests?from={first.text_at("next")}")
    expect last.int_at("contests.size") == 1 and last.json_at("next") == "null"
    expect contests[0] == "/contests/{last.text_at("contests.0.id")}"

    expect olga.get("/contests?limit=200").int_at("contests.size") == 51
    for limit in [0, 201] { expect olga.get("/contests?limit={limit}").status() == 400 }
    expect anonymous().get("/contests").status() == 401
    expect anonymous().get("/healthz").status() == 200
  })
}

test "a contest may reach each limit on its text, but pass none of them, nor that on its queries" {
  (title, description) = ("é".repeat(100), "é".repeat(2_000))
  query = SentQuery { ..shop(5000, 700, 90, name: "q".repeat(32)), description }
  longest = Draft { title, queries: [query] }
  with_server(() => {
    olga = log_in("olga")
    expect olga.post("/contests", longest.body()).status() == 201
    for (bad, field) in [
      (Draft { ..longest, title: "{title}x" }, "title"),
      (Draft { ..longest, title: "   " }, "title"),
      (Draft { queries: [SentQuery { ..query, name: "q".repeat(33) }] }, "queries[0].name"),
      (
        Draft { queries: [SentQuery { ..query, description: "{description}x" }] },
        "queries[0].description",
      ),
      (Draft { queries: List.filled_by(51, at => shop(5000, 700, 90, name: "q{at}")) }, "queries"),
    ] {
      reply = olga.post("/contests", bad.body())
      expect reply.status() == 400 and reply.text_at("field") == field
    }

    expect olga.get("/contests").int_at("contests.size") == 1
  })
}

test "a contest with a bad query is refused" {
  with_server(() => {
    olga = log_in("olga")
    for (good, bad, field) in [
      (`"film"`, `"shop"`, "queries[1].name"),
      (`["c","o","i"]`, `["c","o","o"]`, "queries[0].tables"),
      (`["c","o","i"]`, `["c","o","i","x"]`, "queries[0].joins"),
      (`["r","m"]]`, `["r","x"]]`, "queries[1].joins[1]"),
      (`"r+m":40,`, "", "queries[1].true_counts.r+m"),
    ] {
      reply = olga.post("/contests", Draft {}.body().replace(good, bad))
      expect reply.status() == 400 and reply.text_at("field") == field
    }

    expect olga.post("/contests", Draft { queries: [] }.body()).status() == 400
    expect olga.get("/contests").int_at("contests.size") == 0
  })
}

test "a contest with a bad option is refused" {
  with_server(() => {
    olga = log_in("olga")
    for bad in [
      `"mean"`,
      `"Ratio"`,
      `""`,
      "null",
      "1",
      "true",
      `["ratio"]`,
      `{"ratio": []}`,
      `{"ratio": null}`,
    ] {
      reply = olga.post("/contests", Draft { scoring: :sum }.body().replace(`"sum"`, bad))
      expect reply.status() == 400 and reply.text_at("field") == "scoring"
    }

    for bad in [`"yes"`, `"true"`, "1", "null"] {
      reply = olga.post("/contests", Draft { open_results: false }.body().replace("false", bad))
      expect reply.status() == 400 and reply.text_at("field") == "open_results"
    }

    expect olga.get("/contests").int_at("contests.size") == 0
  })
}
