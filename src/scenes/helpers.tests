// What the scenes share. A scene runs the real server on a simulated network, disk and clock.
import json { Json }
import server/scenarios { anonymous, as_user, TestClient }
import ../main
import ../ranking { Scoring }

// ## The server and its accounts

pub fn with_server(scene: fn()) {
  scenarios.run(
    main.main,
    settings: ["ORGANIZER_NAME=olga", "ORGANIZER_PASSWORD=olga password"],
    scene,
  )
}

pub fn sign_up(name: Str) -> TestClient {
  as_user(name).with_login(anonymous().post("/join", "name={name}&password={name}+password", :form))
}

// They're named team0, team1 and so on.
pub fn sign_up_teams(count: Int) -> List<TestClient> {
  var teams = List<TestClient>()
  for number in 0..count {
    if number % 500 == 0 { scenarios.wait(1h) }  // One address may sign up 600 teams an hour.
    teams.push(sign_up("team{number}"))
  }

  teams
}

pub fn log_in(name: Str) -> TestClient {
  as_user(name)
    .with_login(anonymous().post("/login", "name={name}&password={name}+password", :form))
}

pub fn credentials(name: Str, password: Str) -> Text {
  json.object().put("name", name).put("password", password).finish()
}

pub fn try_log_in(name: Str, password: Str) -> scenarios.Reply {
  anonymous().post("/login", credentials(name, password))
}

pub fn change_password(
  client: TestClient,
  old_password: Str,
  new_password: Str,
) -> scenarios.Reply {
  body = json.object().put("old_password", old_password).put("new_password", new_password)
  client.post("/password", body.finish())
}

pub fn log_out_everywhere(client: TestClient) -> scenarios.Reply { client.post("/logout/all", "") }

pub fn with_key(client: TestClient, key: Str) -> TestClient {
  client.with_header("idempotency-key", key)
}

// ## Contests

// Its counts are the true ones in a contest, and the estimates in an entry.
pub data SentQuery {
  name: Text,
  description: Text? = none,
  tables: List<Text>,
  joins: List<List<Text>>,
  counts: Map<Text, Int>,
}

pub SentQuery is Json { counts as "true_counts" }

// README.md's query, with these counts for its three steps.
pub fn shop(c_o: Int, o_i: Int, c_o_i: Int = 1, name: Str = "shop") -> SentQuery {
  SentQuery {
    name,
    tables: ["c", "o", "i"],
    joins: [["c", "o"], ["o", "i"]],
    counts: Map.of_pairs([("c+o", c_o), ("o+i", o_i), ("c+o+i", c_o_i)]),
  }
}

pub fn film(a_r: Int, r_m: Int, a_r_m: Int = 1) -> SentQuery {
  SentQuery {
    name: "film",
    tables: ["a", "r", "m"],
    joins: [["a", "r"], ["r", "m"]],
    counts: Map.of_pairs([("a+r", a_r), ("r+m", r_m), ("a+r+m", a_r_m)]),
  }
}

// No other number looks like shop's last count, so a test can search for it.
pub const shop_and_film: List<SentQuery> = [
  SentQuery {
    ..shop(5000, 700, 918273645),
    description: "select …",
    joins: [["c", "o"], ["i", "o"]],
  },
  film(10, 40, 5),
]

// A contest as it's sent. An option that's none is left out.
pub data Draft is Json {
  title: Text = "Spring",
  invite_only: Bool? = none,
  scoring: Scoring? = none,
  open_results: Bool? = none,
  queries: List<SentQuery> = shop_and_film,
}

pub fn Draft.body(self) -> Text { json.encode(self) }

// README.md's contest.
pub const shop_only: Draft = Draft { queries: [shop(5000, 700, 90)] }

// Missing shop costs more by ratio, and missing big costs more by sum.
pub const shop_and_big: List<SentQuery> = [
  shop(5000, 700, 90),
  shop(1_100_000, 1_000_000, 0, name: "big"),
]

pub fn path_of(created: scenarios.Reply) -> Text { "/contests/{created.text_at("id")}" }

// Returns the new contest's path.
pub fn publish(organizer: TestClient, draft: Draft = Draft {}) -> Text {
  path_of(organizer.post("/contests", draft.body()))
}

pub fn invite(organizer: TestClient, contest: Str, team: Str) -> scenarios.Reply {
  organizer.post("{contest}/invitations", json.object().put("team", team).finish())
}

// ## Entries

pub fn estimates_of(guesses: [SentQuery]) -> Map<Text, Map<Text, Int>> {
  Map.of(guesses, guess => (guess.name, guess.counts))
}

// The body of an entry or a trial that has these queries' counts as its estimates.
pub fn entry(guesses: [SentQuery]) -> Text {
  json.object().put("estimates", estimates_of(guesses)).finish()
}

// For `shop_and_film`, where the estimates don't matter.
pub const any_entry: Text = entry([shop(1, 2), film(3, 4)])

// For `shop_only`.
pub const poor_entry: Text = entry([shop(800, 900, 100)])
pub const perfect_entry: Text = entry(shop_only.queries)

// An entry that's all true, except that c+o is 0 in each of the shops that's missed.
pub fn entry_missing(shops: [SentQuery], missed: [Text]) -> Text {
  var guesses = copy shops
  for edit guess in guesses {
    if missed.has(guess.name) { guess.counts["c+o"] = 0 }
  }

  entry(guesses)
}

// For `shop_and_big`. It signs up ann, who misses shop, bob, who misses big, cy, who misses both,
// and dee, who misses neither, and seals their entries in each of the contests.
pub fn enter_four_teams(contests: [Text]) {
  misses: List<(Text, List<Text>)> = [
    ("ann", ["shop"]),
    ("bob", ["big"]),
    ("cy", ["shop", "big"]),
    ("dee", []),
  ]
  for (name, missed) in misses {
    team = sign_up(name)
    for contest in contests {
      expect team.put("{contest}/entry", entry_missing(shop_and_big, missed)).status() == 200
    }
  }
}

// ## Replies

pub fn is_refused(reply: scenarios.Reply, status: Int, code: Str) -> Bool {
  reply.status() == status and reply.text_at("error") == code
}

// The named fields of a reply as JSON, with spaces between them.
pub fn fields(reply: scenarios.Reply, names: [Text], prefix: Str = "") -> Text {
  names.map(name => reply.json_at("{prefix}{name}")).join(" ")
}

pub fn standings(reply: scenarios.Reply, names: [Text]) -> List<Text> {
  List.filled_by(reply.int_at("standings.size"), at => fields(reply, names, "standings.{at}."))
}
