// These tests run the real server on a simulated network, disk and clock.
import json
import tasks
import server/access_test { Customer }
import server/request_search
import server/scenarios { kill, start }
import server/two_worlds
import ./scenes/helpers {
  acme, add, consent, deal_among, deal_with_advice, deal_with_asides, deal_with_bob, everyone,
  excerpts, log_in, open_deal, open_thread, people, proposal, quoting_words, refusal, release,
  sign_up, with_server,
}

with scenarios

// ## Declining

test "declining takes back an approval of the same thing, until that's given again" {
  with_server(() => {
    (deal, _) = deal_with_bob()
    a = deal.path_of(deal.ask(deal.ann, [1], people(["sue"])))
    b = deal.path_of(deal.ask(deal.ann, [1], people(["sue"])))
    deal.al_answers(true, [a])
    deal.al_answers(false, [b])
    for _ in 0..2 {
      expect deal.answers_of_al([a, b]) == "declined declined"
      expect deal.ann.get(a).json_at("consents") == `{"al":"declined"}`
      expect refusal(release(deal.ann, a)) == "409 consent_missing"
      expect deal.read_by(deal.sue) == ""
      kill()
      start([])
    }

    deal.al_answers(true, [a])
    expect deal.answers_of_al([a, b]) == "approved declined"
    expect release(deal.ann, a).status() == 204
    expect deal.read_by(deal.sue) == "1 Our limit is 8."
  })
}

test "a requester who declines takes back their own consent to the same thing" {
  with_server(() => {
    (deal, _) = deal_with_bob()
    a = deal.path_of(deal.ask(deal.al, [1], people(["sue"])))
    b = deal.path_of(deal.ask(deal.al, [1], people(["sue"])))
    deal.al_answers(false, [b])
    expect deal.answers_of_al([a, b]) == "declined declined"
    expect refusal(release(deal.al, a)) == "409 consent_missing"

    deal.al_answers(true, [a])
    expect release(deal.al, a).status() == 204
    expect deal.read_by(deal.sue) == "1 Our limit is 8."
  })
}

test "declining takes back just the approvals that list all of it, for all of its readers" {
  with_server(() => {
    (deal, _) = deal_with_bob()
    a = deal.path_of(deal.ask(deal.ann, [1, 2], people(["sue", "sam"])))
    b = deal.path_of(deal.ask(deal.ann, [1], people(["sue"])))
    c = deal.path_of(deal.ask(deal.ann, [1], people(["sue"])))
    d = deal.path_of(deal.ask(deal.ann, [1], people(["sam"])))
    deal.al_answers(true, [a, d])
    deal.al_answers(false, [b])
    expect deal.answers_of_al([a, b, c, d]) == "declined declined waiting approved"
    expect deal.al.get(deal.thread).int_at("awaiting_your_consent") == 1

    deal.al_answers(true, [b])
    deal.al_answers(false, [a])
    expect deal.answers_of_al([a, b, c, d]) == "declined approved waiting approved"
  })
}

test "declining leaves alone a closed disclosure, and another requester's" {
  with_server(() => {
    (deal, bob) = deal_with_bob()
    a = deal.path_of(deal.ask(deal.ann, [1], people(["sue"])))
    b = deal.path_of(deal.ask(deal.ann, [1], people(["sue"])))
    c = deal.path_of(deal.ask(bob, [1], people(["sue"])))
    deal.al_answers(true, [a, c])
    expect deal.ann.post("{a}/withdraw", "").status() == 204

    pages: List<Text> = [
      "/threads",
      deal.thread,
      "{deal.thread}/messages",
      "{deal.thread}/disclosures",
      a,
      b,
      c,
    ]
    seen = pages.map(page => bob.get(page).body)
    deal.al_answers(false, [b])
    expect deal.answers_of_al([a, b, c]) == "approved declined approved"
    expect pages.map(page => bob.get(page).body) == seen
    expect release(bob, c).status() == 204
  })
}

test "declining an excerpt takes back an approval of the same words, whatever their source" {
  with_server(() => {
    (deal, _) = deal_with_bob()
    _ = deal.say(deal.al, acme, "That price is unsound too.")
    for quote in [(2, "unsound"), (each(2, 3), "unsound"), (2, "roof")] {
      _ = deal.say(deal.ann, acme, "See this.", quoting_words([quote]))
    }

    a = deal.path_of(deal.ask(deal.ann, [4], people(["sue"])))
    b = deal.path_of(deal.ask(deal.ann, [5], people(["sue"])))
    c = deal.path_of(deal.ask(deal.ann, [6], people(["sue"])))
    whole = deal.path_of(deal.ask(deal.ann, [2, 3], people(["sue"])))
    deal.al_answers(true, [a, c, whole])
    deal.al_answers(false, [b])
    expect deal.answers_of_al([a, c, whole]) == "declined approved approved"
    expect refusal(release(deal.ann, a)) == "409 consent_missing"
    expect release(deal.ann, c).status() == 204
  })
}

test "declining a message leaves alone an excerpt of it, and another thread's requests" {
  with_server(() => {
    (deal, _) = deal_with_bob()
    other = deal_among(deal.ann, deal.al, deal.sue, deal.sam)
    expect add(deal.ann, other.thread, "bob", "Acme").status() == 201
    for text in ["Our limit is 8.", "The roof is unsound."] { _ = other.say(deal.al, acme, text) }
    _ = deal.say(deal.ann, acme, "See this.", quoting_words([(2, "unsound")]))

    a = deal.path_of(deal.ask(deal.ann, [3], people(["sue"])))
    b = deal.path_of(deal.ask(deal.ann, [2], people(["sue"])))
    c = other.path_of(other.ask(deal.ann, [2], people(["sue"])))
    deal.al_answers(true, [a, c])
    deal.al_answers(false, [b])
    expect deal.answers_of_al([a, c]) == "approved approved"
    expect release(deal.ann, a).status() == 204
    expect deal.read_by(deal.sue) == "1 See this."
    expect deal.message(deal.sue, 1).json_at("quotes")
      == `[{"number":null,"author":"al","words":"unsound","before":"","after":""}]`
  })
}

// Sue is an author in both requests, and Sam is their recipient.
test "nobody but the requester can tell that declining took back an approval" {
  set_time_limit(5m)
  two_worlds.run(with_server, worlds => {
    deal = deal_with_asides()
    (a, b) = (deal.approved_disclosure(), deal.path_of(deal.ask(deal.ann, [4], everyone)))
    _ = worlds.secretly(owner: deal.ann, outsiders: [deal.sue, deal.sam], () => {
      reply = consent(deal.al, b, false)
      expect refusal(release(deal.ann, a)) == "409 consent_missing"
      reply
    })

    expect deal.sue.get(a).json_at("consents") == `{"sue":"approved"}`
    expect consent(deal.sue, a, true).status() == 204
  })
}

test "an excerpt's new readers count together, whichever sources they would get it from" {
  with_server(() => {
    (deal, _) = deal_with_bob()
    for name in ["sue", "sam"] {
      _ = deal.say(deal.al, people(["ann", name]), "It's unsound.")
    }

    for source in 2..=4 {
      _ = deal.say(deal.ann, people(["al"]), "See this.", quoting_words([(source, "unsound")]))
    }

    both = deal.path_of(deal.ask(deal.ann, [6, 7], people(["sue", "sam"])))
    half = deal.path_of(deal.ask(deal.ann, [6], people(["sue", "sam"])))
    expect excerpts(deal.al.get(both)) == `3 al: unsound ["sam"], 4 al: unsound ["sue"]`
    deal.al_answers(true, [both, half])
    deal.al_answers(false, [deal.path_of(deal.ask(deal.ann, [5], people(["sue", "sam"])))])
    expect deal.answers_of_al([both, half]) == "declined approved"
  })
}

// ## Races and failures

test "messages that are sent at once get one number each, in the same order for everyone" {
  with_server(() => {
    deal = open_deal()
    authors = [deal.ann, deal.al, deal.sue]
    numbers = simulate(
      only: [],
      () => tasks.map_index(3, i => deal.say(authors[i], everyone, "{i}").int_at("number")),
    )
    expect numbers.sorted() == [1, 2, 3]
    expect deal.read_by(deal.ann) == deal.read_by(deal.sam)
  })
}

test "when a release races with an author's change of mind, just one of them succeeds" {
  with_server(() => {
    deal = deal_with_asides()
    path = deal.approved_disclosure()
    replies = simulate(only: [], () => tasks.map_index(2, i => {
      if i == 0 { release(deal.ann, path) } else { consent(deal.al, path, false) }
    }))

    expect replies.map(reply => reply.status()).sorted() == [204, 409]
    expect deal.sam.get(deal.thread).int_at("message_count")
      == if replies[0].status() == 204 { 3 } else { 0 }
  })
}

test "when a release races with an excerpt's author declining, just one of them succeeds" {
  with_server(() => {
    (deal, lex) = deal_with_advice()
    path = deal.path_of(deal.ask(deal.ann, [2], people(["sue"])))
    expect consent(lex, path, true).status() == 204
    replies = simulate(only: [], () => tasks.map_index(2, i => {
      if i == 0 { release(deal.ann, path) } else { consent(lex, path, false) }
    }))

    expect replies.map(reply => reply.status()).sorted() == [204, 409]
    expect deal.read_by(deal.sue)
      == if replies[0].status() == 204 { "1 Then 7 is fair." } else { "" }
  })
}

test "a release that races with the declining of another request goes first, or not at all" {
  with_server(() => {
    (deal, _) = deal_with_bob()
    a = deal.path_of(deal.ask(deal.ann, [1], people(["sue"])))
    b = deal.path_of(deal.ask(deal.ann, [1], people(["sue"])))
    deal.al_answers(true, [a])
    statuses = simulate(only: [], () => tasks.map_index(2, i => {
      if i == 0 { release(deal.ann, a).status() } else { consent(deal.al, b, false).status() }
    }))

    expect (statuses, deal.answers_of_al([a, b]), deal.read_by(deal.sue))
      == if statuses[0] == 204 {
        ([204, 204], "approved declined", "1 Our limit is 8.")
      } else {
        ([409, 204], "declined declined", "")
      }
  })
}

test "someone who joins as a message is sent reads it only if its author was told so" {
  with_server(() => {
    (deal, eve) = (open_deal(), sign_up("eve"))
    replies = simulate(only: [], () => tasks.map_index(2, i => {
      if i == 0 {
        deal.say(deal.sue, everyone, "ask 9")
      } else {
        add(deal.al, deal.thread, "eve", "Acme")
      }
    }))

    expect replies.map(reply => reply.status()) == [201, 201]
    is_named = replies[0].json_at("to").contains(`"eve"`)
    expect deal.read_by(eve) == if is_named { "1 ask 9" } else { "" }
  })
}

test "two disclosures that are released at once show each message once" {
  with_server(() => {
    deal = deal_with_asides()
    paths = [deal.approved_disclosure(), deal.approved_disclosure()]
    statuses =
      simulate(only: [], () => tasks.map_index(2, i => release(deal.ann, paths[i]).status()))
    expect statuses == [204, 204]
    expect deal.read_by(deal.sam) == "1 floor 8, 2 take it, 3 agreed"
  })
}

test "whatever fails, an acknowledged message is kept, and a retry doesn't send it twice" {
  with_server(() => {
    deal = open_deal()
    ann = deal.ann.with_header("idempotency-key", "k")
    reply = simulate(() => deal.say(ann, people(["al"]), "pay 8"))
    expect deal.read_by(deal.al) == deal.read_by(deal.ann)
    if reply.end is :status(201) { expect deal.read_by(deal.al) == "1 pay 8" }

    expect deal.say(ann, people(["al"]), "pay 8").status() == 201
    expect deal.read_by(deal.al) == "1 pay 8" and deal.read_by(deal.sue) == ""
  })
}

test "whatever fails, a release shows all of its messages or none" {
  with_server(() => {
    deal = deal_with_asides()
    path = deal.approved_disclosure()
    reply = simulate(() => release(deal.ann, path))
    is_released = deal.ann.get(path).text_at("status") == "released"
    expect is_released or reply.end is not :status(204)
    expect deal.read_by(deal.sam) == if is_released { "1 floor 8, 2 take it, 3 agreed" } else { "" }
    expect deal.read_by(deal.sue)
      == if is_released { "1 floor 8, 2 take it, 3 agreed" } else { "1 floor 8" }
  })
}

test "whatever fails, a consent that was taken back stays taken back" {
  with_server(() => {
    deal = deal_with_asides()
    path = deal.approved_disclosure()
    reply = simulate(() => consent(deal.al, path, false))
    is_declined = deal.al.get(path).text_at("consents.al") == "declined"
    expect is_declined or reply.end is not :status(204)
    expect release(deal.ann, path).status() == if is_declined { 409 } else { 204 }
    expect deal.sam.get(deal.thread).int_at("message_count") == if is_declined { 0 } else { 3 }
  })
}

test "whatever fails, an author's no is saved together with the approvals that it takes back" {
  with_server(() => {
    (deal, _) = deal_with_bob()
    a = deal.path_of(deal.ask(deal.ann, [1], people(["sue"])))
    b = deal.path_of(deal.ask(deal.ann, [1], people(["sue"])))
    deal.al_answers(true, [a])
    reply = simulate(() => consent(deal.al, b, false))
    is_declined = deal.answers_of_al([b]) == "declined"
    expect is_declined or reply.end is not :status(204)
    expect release(deal.ann, a).status() == if is_declined { 409 } else { 204 }
  })
}

// ## Every route

// Makes one negotiation that has nothing to do with any other. The tests below find each route by
// themselves, and start from these requests.
fn set_up_customer(name: Str) -> Customer {
  (owner, spare, seller) = (sign_up(name), log_in(name), sign_up("{name}-seller"))
  thread = open_thread(owner, "{name}'s deal", "{name} Ltd")
  expect add(owner, thread, "{name}-seller", "{name} Supplies").status() == 201
  _ = owner.post("{thread}/messages", "\{\"to\":\"everyone\",\"text\":\"{name} offers\"}")
  expect seller.get("{thread}/reply-audience?message=1").status() == 200
  expect seller.post(
    "{thread}/messages",
    `{"to":"widest","text":"no","answers":[1],"quotes":[{"message":1}]}`,
  ).status() == 201
  _ = owner.post("{thread}/messages", "\{\"to\":{people([name])},\"text\":\"{name} thinks\"}")
  expect owner.post("{thread}/disclosure-preview", proposal([3], everyone)).status() == 200

  // Of these disclosures, one stays open.
  companies = json.object().put("companies", ["{name} Supplies"]).finish()
  groups: List<Text> = [everyone, people(["{name}-seller"]), companies]
  paths = groups.map(
    to => "{thread}/disclosures/{owner.post("{thread}/disclosures", proposal([3], to)).text_at("id")}"
  )
  expect consent(owner, paths[0], true).status() == 204
  expect release(owner, paths[1]).status() == 204
  expect owner.post("{paths[2]}/withdraw", "").status() == 204
  Customer { people: [owner, seller], leavers: [(spare, spare.new_request("POST", "/logout", ""))] }
}

// Every text that a write takes, with % in its place.
const text_inputs: List<(Text, Text)> = [
  ("", `{"title":"%","company":"Acme"}`),
  ("", `{"title":"Sale","company":"%"}`),
  ("/none/participants", `{"name":"%","company":"Acme"}`),
  ("/none/participants", `{"name":"al","company":"%"}`),
  ("/none/messages", `{"to":"everyone","text":"%"}`),
  ("/none/messages", `{"to":"everyone","text":"hi","quotes":[{"message":1,"words":"%"}]}`),
  ("/none/messages", `{"to":{"people":["%"]},"text":"hi"}`),
  ("/none/messages", `{"to":{"companies":["%"]},"text":"hi"}`),
  ("/none/disclosures", `{"messages":[1],"to":{"people":["%"]}}`),
  ("/none/disclosures", `{"messages":[1],"to":{"companies":["%"]}}`),
]

// There's no such thread, so a request that gets as far as the store gets 404.
test "no text that's longer than a message gets into a change" {
  with_server(() => {
    ann = sign_up("ann")
    for (path, body) in text_inputs {
      expect ann.post("/threads{path}", body.replace("%", "a".repeat(200))).status()
        == if path.is_empty() { 201 } else { 404 }
      expect ann.post("/threads{path}", body.replace("%", "a".repeat(10_001))).status() == 400
    }
  })
}

test "each route keeps negotiations apart" {
  set_time_limit(5m)

  // Any member can be brought into a thread by their name, which is how companies meet.
  access_test.run(with_server, set_up_customer, [
    :shared_input("POST /threads/:id/participants", "name"),
  ])
}

test "no sequence of requests breaks a rule, panics or gets a 500" (seed: request_search.Seed) {
  request_search.run(with_server, seed, set_up_customer)
}
