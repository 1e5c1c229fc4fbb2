// Which other approvals an author takes back by declining a request.
import server/scenarios { kill, start }
import server/two_worlds
import ./helpers {
  acme, add, consent, deal_among, deal_with_asides, deal_with_bob, everyone, excerpts, people,
  quoting_words, refusal, release, with_server,
}

with scenarios

test "declining takes back an approval of the same thing, until that's given again" {
  with_server(() => {
    (deal, _) = deal_with_bob()
    a = deal.path_of(deal.ask(deal.ann, [1], people(["sue"])))
    b = deal.path_of(deal.ask(deal.ann, [1], people(["sue"])))
    deal.al_answers(true, [a])
    deal.al_answers(false, [b])
    for _ in 0..2 {
      expect deal.answers_of_al([a, b]) == "declined declined"
      expect deal.ann.get(a).json_at("consents") == `{"al":"declined"}`
      expect refusal(release(deal.ann, a)) == "409 consent_missing"
      expect deal.read_by(deal.sue) == ""
      kill()
      start([])
    }

    deal.al_answers(true, [a])
    expect deal.answers_of_al([a, b]) == "approved declined"
    expect release(deal.ann, a).status() == 204
    expect deal.read_by(deal.sue) == "1 Our limit is 8."
  })
}

test "a requester who declines takes back their own consent to the same thing" {
  with_server(() => {
    (deal, _) = deal_with_bob()
    a = deal.path_of(deal.ask(deal.al, [1], people(["sue"])))
    b = deal.path_of(deal.ask(deal.al, [1], people(["sue"])))
    deal.al_answers(false, [b])
    expect deal.answers_of_al([a, b]) == "declined declined"
    expect refusal(release(deal.al, a)) == "409 consent_missing"

    deal.al_answers(true, [a])
    expect release(deal.al, a).status() == 204
    expect deal.read_by(deal.sue) == "1 Our limit is 8."
  })
}

test "declining takes back just the approvals that list all of it, for all of its readers" {
  with_server(() => {
    (deal, _) = deal_with_bob()
    a = deal.path_of(deal.ask(deal.ann, [1, 2], people(["sue", "sam"])))
    b = deal.path_of(deal.ask(deal.ann, [1], people(["sue"])))
    c = deal.path_of(deal.ask(deal.ann, [1], people(["sue"])))
    d = deal.path_of(deal.ask(deal.ann, [1], people(["sam"])))
    deal.al_answers(true, [a, d])
    deal.al_answers(false, [b])
    expect deal.answers_of_al([a, b, c, d]) == "declined declined waiting approved"
    expect deal.al.get(deal.thread).int_at("awaiting_your_consent") == 1

    deal.al_answers(true, [b])
    deal.al_answers(false, [a])
    expect deal.answers_of_al([a, b, c, d]) == "declined approved waiting approved"
  })
}

test "declining leaves alone a closed disclosure, and another requester's" {
  with_server(() => {
    (deal, bob) = deal_with_bob()
    a = deal.path_of(deal.ask(deal.ann, [1], people(["sue"])))
    b = deal.path_of(deal.ask(deal.ann, [1], people(["sue"])))
    c = deal.path_of(deal.ask(bob, [1], people(["sue"])))
    deal.al_answers(true, [a, c])
    expect deal.ann.post("{a}/withdraw", "").status() == 204

    pages: List<Text> = [
      "/threads",
      deal.thread,
      "{deal.thread}/messages",
      "{deal.thread}/disclosures",
      a,
      b,
      c,
    ]
    seen = pages.map(page => bob.get(page).body)
    deal.al_answers(false, [b])
    expect deal.answers_of_al([a, b, c]) == "approved declined approved"
    expect pages.map(page => bob.get(page).body) == seen
    expect release(bob, c).status() == 204
  })
}

test "declining an excerpt takes back an approval of the same words, whatever their source" {
  with_server(() => {
    (deal, _) = deal_with_bob()
    _ = deal.say(deal.al, acme, "That price is unsound too.")
    for quote in [(2, "unsound"), (each(2, 3), "unsound"), (2, "roof")] {
      _ = deal.say(deal.ann, acme, "See this.", quoting_words([quote]))
    }

    a = deal.path_of(deal.ask(deal.ann, [4], people(["sue"])))
    b = deal.path_of(deal.ask(deal.ann, [5], people(["sue"])))
    c = deal.path_of(deal.ask(deal.ann, [6], people(["sue"])))
    whole = deal.path_of(deal.ask(deal.ann, [2, 3], people(["sue"])))
    deal.al_answers(true, [a, c, whole])
    deal.al_answers(false, [b])
    expect deal.answers_of_al([a, c, whole]) == "declined approved approved"
    expect refusal(release(deal.ann, a)) == "409 consent_missing"
    expect release(deal.ann, c).status() == 204
  })
}

test "declining a message leaves alone an excerpt of it, and another thread's requests" {
  with_server(() => {
    (deal, _) = deal_with_bob()
    other = deal_among(deal.ann, deal.al, deal.sue, deal.sam)
    expect add(deal.ann, other.thread, "bob", "Acme").status() == 201
    for text in ["Our limit is 8.", "The roof is unsound."] { _ = other.say(deal.al, acme, text) }
    _ = deal.say(deal.ann, acme, "See this.", quoting_words([(2, "unsound")]))

    a = deal.path_of(deal.ask(deal.ann, [3], people(["sue"])))
    b = deal.path_of(deal.ask(deal.ann, [2], people(["sue"])))
    c = other.path_of(other.ask(deal.ann, [2], people(["sue"])))
    deal.al_answers(true, [a, c])
    deal.al_answers(false, [b])
    expect deal.answers_of_al([a, c]) == "approved approved"
    expect release(deal.ann, a).status() == 204
    expect deal.read_by(deal.sue) == "1 See this."
    expect deal.message(deal.sue, 1).json_at("quotes")
      == `[{"number":null,"author":"al","words":"unsound","before":"","after":""}]`
  })
}

// Sue is an author in both requests, and Sam is their recipient.
test "nobody but the requester can tell that declining took back an approval" {
  set_time_limit(5m)
  two_worlds.run(with_server, worlds => {
    deal = deal_with_asides()
    (a, b) = (deal.approved_disclosure(), deal.path_of(deal.ask(deal.ann, [4], everyone)))
    _ = worlds.secretly(owner: deal.ann, outsiders: [deal.sue, deal.sam], () => {
      reply = consent(deal.al, b, false)
      expect refusal(release(deal.ann, a)) == "409 consent_missing"
      reply
    })

    expect deal.sue.get(a).json_at("consents") == `{"sue":"approved"}`
    expect consent(deal.sue, a, true).status() == 204
  })
}

test "an excerpt's new readers count together, whichever sources they would get it from" {
  with_server(() => {
    (deal, _) = deal_with_bob()
    for name in ["sue", "sam"] {
      _ = deal.say(deal.al, people(["ann", name]), "It's unsound.")
    }

    for source in 2..=4 {
      _ = deal.say(deal.ann, people(["al"]), "See this.", quoting_words([(source, "unsound")]))
    }

    both = deal.path_of(deal.ask(deal.ann, [6, 7], people(["sue", "sam"])))
    half = deal.path_of(deal.ask(deal.ann, [6], people(["sue", "sam"])))
    expect excerpts(deal.al.get(both)) == `3 al: unsound ["sam"], 4 al: unsound ["sue"]`
    deal.al_answers(true, [both, half])
    deal.al_answers(false, [deal.path_of(deal.ask(deal.ann, [5], people(["sue", "sam"])))])
    expect deal.answers_of_al([both, half]) == "declined approved"
  })
}
