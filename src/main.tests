// These tests try every route of the real server, on a simulated network, disk and clock. scenes/
// has the tests of each feature.
import json
import server/access_test { Customer }
import server/request_search
import server/scenarios
import ./scenes/helpers {
  add, consent, everyone, log_in, open_thread, people, proposal, release, sign_up, with_server,
}

with scenarios

// Makes one negotiation that has nothing to do with any other. The tests below find each route by
// themselves, and start from these requests.
fn set_up_customer(name: Str) -> Customer {
  (owner, spare, seller) = (sign_up(name), log_in(name), sign_up("{name}-seller"))
  thread = open_thread(owner, "{name}'s deal", "{name} Ltd")
  expect add(owner, thread, "{name}-seller", "{name} Supplies").status() == 201
  _ = owner.post("{thread}/messages", "\{\"to\":\"everyone\",\"text\":\"{name} offers\"}")
  expect seller.get("{thread}/reply-audience?message=1").status() == 200
  expect seller.post(
    "{thread}/messages",
    `{"to":"widest","text":"no","answers":[1],"quotes":[{"message":1}]}`,
  ).status() == 201
  _ = owner.post("{thread}/messages", "\{\"to\":{people([name])},\"text\":\"{name} thinks\"}")
  expect owner.post("{thread}/disclosure-preview", proposal([3], everyone)).status() == 200

  // Of these disclosures, one stays open.
  companies = json.object().put("companies", ["{name} Supplies"]).finish()
  groups: List<Text> = [everyone, people(["{name}-seller"]), companies]
  paths = groups.map(
    to => "{thread}/disclosures/{owner.post("{thread}/disclosures", proposal([3], to)).text_at("id")}"
  )
  expect consent(owner, paths[0], true).status() == 204
  expect release(owner, paths[1]).status() == 204
  expect owner.post("{paths[2]}/withdraw", "").status() == 204
  Customer { people: [owner, seller], leavers: [(spare, spare.new_request("POST", "/logout", ""))] }
}

// Every text that a write takes, with % in its place.
const text_inputs: List<(Text, Text)> = [
  ("", `{"title":"%","company":"Acme"}`),
  ("", `{"title":"Sale","company":"%"}`),
  ("/none/participants", `{"name":"%","company":"Acme"}`),
  ("/none/participants", `{"name":"al","company":"%"}`),
  ("/none/messages", `{"to":"everyone","text":"%"}`),
  ("/none/messages", `{"to":"everyone","text":"hi","quotes":[{"message":1,"words":"%"}]}`),
  ("/none/messages", `{"to":{"people":["%"]},"text":"hi"}`),
  ("/none/messages", `{"to":{"companies":["%"]},"text":"hi"}`),
  ("/none/disclosures", `{"messages":[1],"to":{"people":["%"]}}`),
  ("/none/disclosures", `{"messages":[1],"to":{"companies":["%"]}}`),
]

// There's no such thread, so a request that gets as far as the store gets 404.
test "no text that's longer than a message gets into a change" {
  with_server(() => {
    ann = sign_up("ann")
    for (path, body) in text_inputs {
      expect ann.post("/threads{path}", body.replace("%", "a".repeat(200))).status()
        == if path.is_empty() { 201 } else { 404 }
      expect ann.post("/threads{path}", body.replace("%", "a".repeat(10_001))).status() == 400
    }
  })
}

test "each route keeps negotiations apart" {
  set_time_limit(5m)

  // Any member can be brought into a thread by their name, which is how companies meet.
  access_test.run(with_server, set_up_customer, [
    :shared_input("POST /threads/:id/participants", "name"),
  ])
}

test "no sequence of requests breaks a rule, panics or gets a 500" (seed: request_search.Seed) {
  request_search.run(with_server, seed, set_up_customer)
}
