// These tests run the real server on a simulated network, disk and clock.
import server/scenarios { TestClient, anonymous, as_user }

with scenarios

fn with_server(scene: fn()) { scenarios.run(main, scene) }

fn sign_up(name: Str) -> TestClient {
  as_user(name).with_login(anonymous().post("/join", "name={name}&password={name}+password", :form))
}

test "a member opens a thread" {
  with_server(() => {
    ann = sign_up("ann")
    body = `{"title":"Sale of the mill","company":"Acme"}`
    expect ann.post("/threads", body).text_at("title") == "Sale of the mill"
    expect ann.post("/threads", `{"title":" ","company":"Acme"}`).status() == 400
    expect anonymous().post("/threads", body).status() == 401
  })
}
