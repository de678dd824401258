// What the scenes share. A scene runs the real server on a simulated network, disk and clock.
import json
import server/scenarios { anonymous, as_user, TestClient }
import ../main

// ## The server and its accounts

pub fn with_server(scene: fn()) {
  scenarios.run(
    main.main,
    settings: ["ORGANIZER_NAME=olga", "ORGANIZER_PASSWORD=olga password"],
    scene,
  )
}

pub fn sign_up(name: Str) -> TestClient {
  as_user(name).with_login(anonymous().post("/join", "name={name}&password={name}+password", :form))
}

// They're named team0, team1 and so on.
pub fn sign_up_teams(count: Int) -> List<TestClient> {
  var teams = List<TestClient>()
  for number in 0..count {
    if number % 500 == 0 { scenarios.wait(1h) }  // One address may sign up 600 teams an hour.
    teams.push(sign_up("team{number}"))
  }

  teams
}

pub fn log_in(name: Str) -> TestClient {
  as_user(name)
    .with_login(anonymous().post("/login", "name={name}&password={name}+password", :form))
}

pub fn credentials(name: Str, password: Str) -> Text {
  json.object().put("name", name).put("password", password).finish()
}

pub fn try_log_in(name: Str, password: Str) -> scenarios.Reply {
  anonymous().post("/login", credentials(name, password))
}

pub fn change_password(
  client: TestClient,
  old_password: Str,
  new_password: Str,
) -> scenarios.Reply {
  body = json.object().put("old_password", old_password).put("new_password", new_password)
  client.post("/password", body.finish())
}

pub fn log_out_everywhere(client: TestClient) -> scenarios.Reply { client.post("/logout/all", "") }

pub fn with_key(client: TestClient, key: Str) -> TestClient {
  client.with_header("idempotency-key", key)
}

// ## Contests

pub fn invite(organizer: TestClient, contest: Str, team: Str) -> scenarios.Reply {
  organizer.post("{contest}/invitations", json.object().put("team", team).finish())
}

// ## Replies

pub fn is_refused(reply: scenarios.Reply, status: Int, code: Str) -> Bool {
  reply.status() == status and reply.text_at("error") == code
}

// The named fields of a reply as JSON, with spaces between them.
pub fn fields(reply: scenarios.Reply, names: [Text], prefix: Str = "") -> Text {
  names.map(name => reply.json_at("{prefix}{name}")).join(" ")
}

pub fn standings(reply: scenarios.Reply, names: [Text]) -> List<Text> {
  List.filled_by(reply.int_at("standings.size"), at => fields(reply, names, "standings.{at}."))
}
