// Steps that the scenes share. A scene runs the real server on a simulated network, disk and clock.
import json
import server/scenarios { TestClient, anonymous, as_user }
import ./main as server

pub fn with_server(scene: fn()) {
  scenarios.run(server.main, settings: ["ADMIN_NAME=fund", "ADMIN_PASSWORD=fund password"], scene)
}

pub fn sign_up(name: Str) -> TestClient {
  as_user(name).with_login(anonymous().post("/join", "name={name}&password={name}+password", :form))
}

pub fn log_in(name: Str) -> TestClient {
  as_user(name)
    .with_login(anonymous().post("/login", "name={name}&password={name}+password", :form))
}

pub fn auction_json(budget: Int, uncut_until: Str = "2040-01-01") -> Text {
  json.object()
    .put("first_forest", "Baluran")
    .put("second_forest", "Ijen")
    .put("mature_age", 20)
    .put("uncut_until", uncut_until)
    .put("budget", budget)
    .finish()
}
