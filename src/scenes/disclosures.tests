// Previewing, requesting, answering, releasing and withdrawing disclosures of whole messages.
import server/scenarios { wait }
import server/two_worlds
import /src/threads
import ./helpers {
  add, consent, deal_with_asides, everyone, listed, open_deal, people, quoting, refusal, release,
  sign_up, widest, with_server,
}

with scenarios

test "a preview lists what's quoted, all the way down, for those who can't yet read it" {
  with_server(() => {
    deal = deal_with_asides()
    expect listed(deal.preview(deal.ann, [4], everyone))
      == `floor 8 ["sam"], take it ["sue","sam"], agreed ["sue","sam"]`
    expect listed(deal.preview(deal.ann, [4], people(["sue"]))) == `take it ["sue"], agreed ["sue"]`
    expect listed(deal.preview(deal.ann, [4], people(["al"]))) == ""
    expect refusal(deal.preview(deal.sue, [2], everyone)) == "400 unknown_message"
    expect deal.preview(deal.ann, [4], widest).status() == 400
  })
}

test "each author is asked about their own messages, and nobody else hears of it" {
  with_server(() => {
    deal = deal_with_asides()
    asked = deal.ask(deal.ann, [4], everyone)
    path = deal.path_of(asked)
    expect listed(asked) == listed(deal.preview(deal.ann, [4], everyone))
    expect asked.json_at("consents") == `{"sue":"waiting","al":"waiting","ann":"approved"}`

    expect deal.sue.get(deal.thread).int_at("awaiting_your_consent") == 1
    expect deal.sue.get("{deal.thread}/disclosures").json_at("disclosures.0.consents")
      == `{"sue":"waiting"}`
    expect listed(deal.sue.get(path)) == `floor 8 ["sam"]`

    expect deal.sam.get("{deal.thread}/disclosures").int_at("disclosures.size") == 0
    expect deal.sam.get(path).body == deal.sam.get("{deal.thread}/disclosures/none").body
    expect consent(deal.sam, path, true).body == deal.sam.get(path).body

    expect consent(deal.sue, path, true).status() == 204
    expect consent(deal.al, path, false).status() == 204
    expect deal.sue.get(deal.thread).int_at("awaiting_your_consent") == 0
    expect deal.ann.get(path).json_at("consents")
      == `{"sue":"approved","al":"declined","ann":"approved"}`
  })
}

test "a requester can't consent for an author, or ask for what's already known" {
  with_server(() => {
    deal = deal_with_asides()
    path = deal.path_of(deal.ask(deal.ann, [1], everyone))
    expect refusal(consent(deal.ann, path, true)) == "403 not_an_author"
    expect refusal(deal.ask(deal.ann, [4], people(["al"]))) == "409 nothing_to_disclose"
  })
}

test "a release adds just the approved messages to the end of each recipient's thread" {
  with_server(() => {
    deal = deal_with_asides()
    path = deal.approved_disclosure()
    _ = deal.say(deal.al, widest, "later", quoting(4))
    _ = deal.say(deal.sam, everyone, "hello")
    expect deal.read_by(deal.sam) == "1 hello"

    wait(1h)
    expect release(deal.ann, path).status() == 204
    expect deal.read_by(deal.sam) == "1 hello, 2 floor 8, 3 take it, 4 agreed"
    expect deal.read_by(deal.sue) == "1 floor 8, 2 hello, 3 take it, 4 agreed"

    agreed = deal.message(deal.sam, 4)
    expect agreed.json_at("quotes")
      == `[{"number":3,"author":"al","words":"take it","before":"","after":""}]`
    expect agreed.json_at("answers") == "[]"
    expect agreed.json_at("to") == `["ann","al"]`
      and agreed.json_at("readers") == `["ann","al","sue","sam"]`
    expect agreed.text_at("disclosed_at") > deal.message(deal.sam, 1).text_at("sent_at")
    expect agreed.text_at("disclosed_at") == deal.sam.get(deal.thread).text_at("last_activity")
    expect deal.say(deal.sam, everyone, "I see", quoting(4)).status() == 201

    expect refusal(release(deal.ann, path)) == "409 closed"
    expect refusal(consent(deal.al, path, false)) == "409 closed"
  })
}

test "nothing is released while a consent is missing, declined or taken back" {
  with_server(() => {
    deal = deal_with_asides()
    path = deal.path_of(deal.ask(deal.ann, [4], everyone))
    _ = consent(deal.al, path, true)
    expect refusal(release(deal.ann, path)) == "409 consent_missing"
    _ = consent(deal.sue, path, true)
    expect refusal(release(deal.al, path)) == "403 not_the_requester"
    _ = consent(each(deal.ann, deal.al, deal.sue), path, false)
    expect refusal(release(deal.ann, path)) == "409 consent_missing"
    expect deal.read_by(deal.sam) == ""
  })
}

test "a withdrawn disclosure waits for nobody, and can't be released" {
  with_server(() => {
    deal = deal_with_asides()
    path = deal.path_of(deal.ask(deal.ann, [4], everyone))
    expect refusal(deal.sue.post("{path}/withdraw", "")) == "403 not_the_requester"
    expect deal.ann.post("{path}/withdraw", "").status() == 204
    expect deal.sue.get(path).text_at("status") == "withdrawn"
    expect deal.sue.get(deal.thread).int_at("awaiting_your_consent") == 0
    expect refusal(release(deal.ann, path)) == "409 closed"
  })
}

test "a consent to everyone doesn't cover someone who joins afterward" {
  with_server(() => {
    (deal, eve) = (deal_with_asides(), sign_up("eve"))
    path = deal.approved_disclosure()
    _ = add(deal.ann, deal.thread, "eve", "Acme")
    expect release(deal.ann, path).status() == 204
    expect deal.read_by(eve) == ""
  })
}

// Each of these requests takes 40 bytes to send, and stores 10,000 names for good.
test "one account can't fill the server with the largest disclosures" {
  set_time_limit(5m)
  with_server(() => {
    deal = open_deal()
    for i in 4..threads.max_participants { _ = deal.hire("clerk{i}") }

    _ = deal.say(deal.al, people(["ann"]), "take it")
    for number in 1..200 {
      _ = deal.say(deal.ann, people(["ann"]), "note", quoting(number))
    }

    path = deal.path_of(deal.ask(deal.ann, [200], everyone))
    for _ in 1..100 { expect deal.ask(deal.ann, [200], everyone).status() == 201 }
    expect deal.ask(deal.ann, [200], everyone).status() == 409

    // That stops nobody else, and none of the disclosures that were already requested.
    expect deal.ask(deal.al, [1], everyone).status() == 201
    expect consent(deal.al, path, true).status() == 204
    expect release(deal.ann, path).status() == 204
  })
}

// In the second world Ann asks for Sue's message alone. In the first, an aside drags it along, and
// Sue is even one of that aside's recipients.
test "an author who is asked for consent can't tell that an aside quotes them" {
  set_time_limit(5m)
  two_worlds.run(with_server, worlds => {
    deal = deal_with_asides()
    asked = worlds.secretly_either(
      owner: deal.ann,
      outsiders: [deal.sue, deal.sam],
      () => deal.ask(deal.ann, [4], everyone),
      () => deal.ask(deal.ann, [1], people(["sam"])),
    )

    expect consent(deal.sue, deal.path_of(asked), true).status() == 204
    expect deal.sue.get(deal.path_of(asked)).status() == 200
    expect release(deal.sue, deal.path_of(asked)).status() == 403
  })
}

// Sam has disclosures of his own, from before and after, so that his list has pages and cursors.
test "an outsider can't tell that disclosures were requested, answered, withdrawn and released" {
  set_time_limit(5m)
  two_worlds.run(with_server, worlds => {
    deal = deal_with_asides()
    _ = deal.say(deal.sam, people(["sam"]), "a note")
    _ = deal.ask(deal.sam, [1], everyone)
    wait(1h)
    _ = worlds.secretly(owner: deal.ann, outsiders: [deal.sam], () => {
      dropped = deal.path_of(deal.ask(deal.ann, [4], everyone))
      expect consent(deal.al, dropped, false).status() == 204
      expect deal.ann.post("{dropped}/withdraw", "").status() == 204
      expect deal.ask(deal.ann, [3], people(["sam"])).status() == 201

      asked = deal.ask(deal.ann, [4], people(["sue"]))
      expect consent(deal.al, deal.path_of(asked), true).status() == 204
      expect release(deal.ann, deal.path_of(asked)).status() == 204
      asked
    })

    wait(1h)
    _ = deal.ask(deal.sam, [1], people(["sue"]))
    pages = "{deal.thread}/disclosures?limit=1"
    last = deal.sam.get("{pages}&cursor={deal.sam.get(pages).text_at("next")}")
    expect last.int_at("disclosures.size") == 1 and last.json_at("next") == "null"
  })
}

test "an author can't tell what another author answered" {
  set_time_limit(5m)
  two_worlds.run(with_server, worlds => {
    deal = deal_with_asides()
    path = deal.path_of(deal.ask(deal.ann, [4], everyone))
    _ = worlds.secretly(owner: deal.ann, outsiders: [deal.sue], () => consent(deal.al, path, true))
    expect consent(deal.sue, path, true).status() == 204
    expect release(deal.sue, path).status() == 403
  })
}
