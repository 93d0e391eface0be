// Steps that the tests of the whole server share. They run it on a simulated network, disk and
// clock, which starts on Monday 2027-03-01 at 09:00 UTC.
import server/scenarios { TestClient, anonymous, as_user }
import ./main

pub fn with_server(scene: fn()) {
  scenarios.run(main.main, settings: ["EDITOR_NAME=elena", "EDITOR_PASSWORD=elena password"], scene)
}

pub fn sign_up(name: Str) -> TestClient {
  as_user(name).with_login(anonymous().post("/join", "name={name}&password={name}+password", :form))
}

pub fn log_in(name: Str) -> TestClient {
  as_user(name)
    .with_login(anonymous().post("/login", "name={name}&password={name}+password", :form))
}

pub fn editor() -> TestClient { log_in("elena") }

// Signs someone up, has the editor make them a contributor, and returns them with their id.
pub fn hire(name: Str) -> (TestClient, Text) {
  joined = anonymous().post("/join", "name={name}&password={name}+password", :form)
  id = joined.text_at("id")
  expect editor().put("/members/{id}/role", `{"role":"contributor"}`).status() == 200
  (as_user(name).with_login(joined), id)
}

pub fn contributor(name: Str) -> TestClient { hire(name).0 }
