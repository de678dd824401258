// These tests run the real server on a simulated network, disk and clock.
import server/scenarios { TestClient, anonymous, as_user }

with scenarios

fn with_server(scene: fn()) {
  scenarios.run(main, settings: ["ORGANIZER_NAME=olga", "ORGANIZER_PASSWORD=olga password"], scene)
}

fn sign_up(name: Str) -> TestClient {
  as_user(name).with_login(anonymous().post("/join", "name={name}&password={name}+password", :form))
}

fn log_in(name: Str) -> TestClient {
  as_user(name)
    .with_login(anonymous().post("/login", "name={name}&password={name}+password", :form))
}

test "only an organizer can create a contest" {
  with_server(() => {
    body = `{"title":"Spring"}`
    expect anonymous().post("/contests", body).status() == 401
    expect sign_up("ann").post("/contests", body).status() == 403
    expect log_in("olga").post("/contests", body).status() == 201
  })
}
