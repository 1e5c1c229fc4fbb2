// These tests run the real server on a simulated network, disk and clock.
import json
import tasks
import server/access_test { Customer }
import server/request_search
import server/scenarios { kill, start, wait }
import server/two_worlds
import /src/threads
import ./scenes/helpers {
  Deal, acme, add, advice, around, consent, deal_among, deal_with_advice, deal_with_asides,
  deal_with_bob, everyone, excerpts, globex, listed, log_in, open_deal, open_thread, people,
  proposal, quoting, quoting_words, refusal, release, sign_up, widest, with_server,
}

with scenarios

// ## Disclosures

test "a preview lists what's quoted, all the way down, for those who can't yet read it" {
  with_server(() => {
    deal = deal_with_asides()
    expect listed(deal.preview(deal.ann, [4], everyone))
      == `floor 8 ["sam"], take it ["sue","sam"], agreed ["sue","sam"]`
    expect listed(deal.preview(deal.ann, [4], people(["sue"]))) == `take it ["sue"], agreed ["sue"]`
    expect listed(deal.preview(deal.ann, [4], people(["al"]))) == ""
    expect refusal(deal.preview(deal.sue, [2], everyone)) == "400 unknown_message"
    expect deal.preview(deal.ann, [4], widest).status() == 400
  })
}

test "each author is asked about their own messages, and nobody else hears of it" {
  with_server(() => {
    deal = deal_with_asides()
    asked = deal.ask(deal.ann, [4], everyone)
    path = deal.path_of(asked)
    expect listed(asked) == listed(deal.preview(deal.ann, [4], everyone))
    expect asked.json_at("consents") == `{"sue":"waiting","al":"waiting","ann":"approved"}`

    expect deal.sue.get(deal.thread).int_at("awaiting_your_consent") == 1
    expect deal.sue.get("{deal.thread}/disclosures").json_at("disclosures.0.consents")
      == `{"sue":"waiting"}`
    expect listed(deal.sue.get(path)) == `floor 8 ["sam"]`

    expect deal.sam.get("{deal.thread}/disclosures").int_at("disclosures.size") == 0
    expect deal.sam.get(path).body == deal.sam.get("{deal.thread}/disclosures/none").body
    expect consent(deal.sam, path, true).body == deal.sam.get(path).body

    expect consent(deal.sue, path, true).status() == 204
    expect consent(deal.al, path, false).status() == 204
    expect deal.sue.get(deal.thread).int_at("awaiting_your_consent") == 0
    expect deal.ann.get(path).json_at("consents")
      == `{"sue":"approved","al":"declined","ann":"approved"}`
  })
}

test "a requester can't consent for an author, or ask for what's already known" {
  with_server(() => {
    deal = deal_with_asides()
    path = deal.path_of(deal.ask(deal.ann, [1], everyone))
    expect refusal(consent(deal.ann, path, true)) == "403 not_an_author"
    expect refusal(deal.ask(deal.ann, [4], people(["al"]))) == "409 nothing_to_disclose"
  })
}

test "a release adds just the approved messages to the end of each recipient's thread" {
  with_server(() => {
    deal = deal_with_asides()
    path = deal.approved_disclosure()
    _ = deal.say(deal.al, widest, "later", quoting(4))
    _ = deal.say(deal.sam, everyone, "hello")
    expect deal.read_by(deal.sam) == "1 hello"

    wait(1h)
    expect release(deal.ann, path).status() == 204
    expect deal.read_by(deal.sam) == "1 hello, 2 floor 8, 3 take it, 4 agreed"
    expect deal.read_by(deal.sue) == "1 floor 8, 2 hello, 3 take it, 4 agreed"

    agreed = deal.message(deal.sam, 4)
    expect agreed.json_at("quotes")
      == `[{"number":3,"author":"al","words":"take it","before":"","after":""}]`
    expect agreed.json_at("answers") == "[]"
    expect agreed.json_at("to") == `["ann","al"]`
      and agreed.json_at("readers") == `["ann","al","sue","sam"]`
    expect agreed.text_at("disclosed_at") > deal.message(deal.sam, 1).text_at("sent_at")
    expect agreed.text_at("disclosed_at") == deal.sam.get(deal.thread).text_at("last_activity")
    expect deal.say(deal.sam, everyone, "I see", quoting(4)).status() == 201

    expect refusal(release(deal.ann, path)) == "409 closed"
    expect refusal(consent(deal.al, path, false)) == "409 closed"
  })
}

test "nothing is released while a consent is missing, declined or taken back" {
  with_server(() => {
    deal = deal_with_asides()
    path = deal.path_of(deal.ask(deal.ann, [4], everyone))
    _ = consent(deal.al, path, true)
    expect refusal(release(deal.ann, path)) == "409 consent_missing"
    _ = consent(deal.sue, path, true)
    expect refusal(release(deal.al, path)) == "403 not_the_requester"
    _ = consent(each(deal.ann, deal.al, deal.sue), path, false)
    expect refusal(release(deal.ann, path)) == "409 consent_missing"
    expect deal.read_by(deal.sam) == ""
  })
}

test "a withdrawn disclosure waits for nobody, and can't be released" {
  with_server(() => {
    deal = deal_with_asides()
    path = deal.path_of(deal.ask(deal.ann, [4], everyone))
    expect refusal(deal.sue.post("{path}/withdraw", "")) == "403 not_the_requester"
    expect deal.ann.post("{path}/withdraw", "").status() == 204
    expect deal.sue.get(path).text_at("status") == "withdrawn"
    expect deal.sue.get(deal.thread).int_at("awaiting_your_consent") == 0
    expect refusal(release(deal.ann, path)) == "409 closed"
  })
}

test "a consent to everyone doesn't cover someone who joins afterward" {
  with_server(() => {
    (deal, eve) = (deal_with_asides(), sign_up("eve"))
    path = deal.approved_disclosure()
    _ = add(deal.ann, deal.thread, "eve", "Acme")
    expect release(deal.ann, path).status() == 204
    expect deal.read_by(eve) == ""
  })
}

// Each of these requests takes 40 bytes to send, and stores 10,000 names for good.
test "one account can't fill the server with the largest disclosures" {
  set_time_limit(5m)
  with_server(() => {
    deal = open_deal()
    for i in 4..threads.max_participants { _ = deal.hire("clerk{i}") }

    _ = deal.say(deal.al, people(["ann"]), "take it")
    for number in 1..200 {
      _ = deal.say(deal.ann, people(["ann"]), "note", quoting(number))
    }

    path = deal.path_of(deal.ask(deal.ann, [200], everyone))
    for _ in 1..100 { expect deal.ask(deal.ann, [200], everyone).status() == 201 }
    expect deal.ask(deal.ann, [200], everyone).status() == 409

    // That stops nobody else, and none of the disclosures that were already requested.
    expect deal.ask(deal.al, [1], everyone).status() == 201
    expect consent(deal.al, path, true).status() == 204
    expect release(deal.ann, path).status() == 204
  })
}

// In the second world Ann asks for Sue's message alone. In the first, an aside drags it along, and
// Sue is even one of that aside's recipients.
test "an author who is asked for consent can't tell that an aside quotes them" {
  set_time_limit(5m)
  two_worlds.run(with_server, worlds => {
    deal = deal_with_asides()
    asked = worlds.secretly_either(
      owner: deal.ann,
      outsiders: [deal.sue, deal.sam],
      () => deal.ask(deal.ann, [4], everyone),
      () => deal.ask(deal.ann, [1], people(["sam"])),
    )

    expect consent(deal.sue, deal.path_of(asked), true).status() == 204
    expect deal.sue.get(deal.path_of(asked)).status() == 200
    expect release(deal.sue, deal.path_of(asked)).status() == 403
  })
}

// Sam has disclosures of his own, from before and after, so that his list has pages and cursors.
test "an outsider can't tell that disclosures were requested, answered, withdrawn and released" {
  set_time_limit(5m)
  two_worlds.run(with_server, worlds => {
    deal = deal_with_asides()
    _ = deal.say(deal.sam, people(["sam"]), "a note")
    _ = deal.ask(deal.sam, [1], everyone)
    wait(1h)
    _ = worlds.secretly(owner: deal.ann, outsiders: [deal.sam], () => {
      dropped = deal.path_of(deal.ask(deal.ann, [4], everyone))
      expect consent(deal.al, dropped, false).status() == 204
      expect deal.ann.post("{dropped}/withdraw", "").status() == 204
      expect deal.ask(deal.ann, [3], people(["sam"])).status() == 201

      asked = deal.ask(deal.ann, [4], people(["sue"]))
      expect consent(deal.al, deal.path_of(asked), true).status() == 204
      expect release(deal.ann, deal.path_of(asked)).status() == 204
      asked
    })

    wait(1h)
    _ = deal.ask(deal.sam, [1], people(["sue"]))
    pages = "{deal.thread}/disclosures?limit=1"
    last = deal.sam.get("{pages}&cursor={deal.sam.get(pages).text_at("next")}")
    expect last.int_at("disclosures.size") == 1 and last.json_at("next") == "null"
  })
}

test "an author can't tell what another author answered" {
  set_time_limit(5m)
  two_worlds.run(with_server, worlds => {
    deal = deal_with_asides()
    path = deal.path_of(deal.ask(deal.ann, [4], everyone))
    _ = worlds.secretly(owner: deal.ann, outsiders: [deal.sue], () => consent(deal.al, path, true))
    expect consent(deal.sue, path, true).status() == 204
    expect release(deal.sue, path).status() == 403
  })
}

// ## Excerpts

test "a preview lists an excerpt for those who wouldn't have its source" {
  with_server(() => {
    (deal, _) = deal_with_advice()
    alone = deal.preview(deal.ann, [2], people(["sue"]))
    expect listed(alone) == `Then 7 is fair. ["sue"]`
    expect alone.json_at("excerpts")
      == `[{"number":1,"author":"lex","words":"roof is unsound","new_readers":["sue"]}]`

    both = deal.preview(deal.ann, [1, 2], people(["sue"]))
    expect listed(both) == advice + ` ["sue"], Then 7 is fair. ["sue"]`
    expect both.json_at("excerpts") == "[]"

    to_author = deal.preview(deal.ann, [2], people(["lex"]))
    expect listed(to_author) == `Then 7 is fair. ["lex"]` and excerpts(to_author) == ""
  })
}

test "an excerpt needs its author's consent, and its reader gets nothing else of the source" {
  with_server(() => {
    (deal, lex) = deal_with_advice()
    asked = deal.ask(deal.ann, [2], people(["sue"]))
    path = deal.path_of(asked)
    expect excerpts(asked) == `1 lex: roof is unsound ["sue"]`
    expect lex.get(deal.thread).int_at("awaiting_your_consent") == 1
    his = lex.get(path)
    expect his.json_at("messages") == "[]" and excerpts(his) == excerpts(asked)
    expect his.json_at("consents") == `{"lex":"waiting"}`
    expect not lex.get("{deal.thread}/disclosures").contains("excerpts")
    expect refusal(release(deal.ann, path)) == "409 consent_missing"

    deal.approve_and_release(deal.ann, lex, asked)
    expect deal.sue.get(deal.thread).int_at("message_count") == 1
    expect deal.read_by(deal.sue) == "1 Then 7 is fair."
    expect deal.message(deal.sue, 1).json_at("quotes")
      == `[{"number":null,"author":"lex","words":"roof is unsound","before":"","after":""}]`
    for page in ["", "/messages", "/messages/1", "/messages/2", "/disclosures"] {
      expect not deal.sue.get(deal.thread + page).contains("Walk away")
    }

    expect deal.sue.get(path).status() == 404
    expect deal.message(lex, 1).json_at("readers") == `["ann","al","lex"]`

    // She can quote the message's own text, but not the excerpt in it.
    expect deal.say(deal.sue, widest, "No.", quoting_words([(1, "7 is fair")])).json_at("to")
      == `["ann","al","sue"]`
    expect refusal(deal.say(deal.sue, widest, "No.", quoting_words([(1, "roof is unsound")])))
      == "400 misquoted"

    // Nor does she learn who else can read its source.
    before = deal.preview(deal.sue, [1], people(["sam"]))
    expect listed(before) == `Then 7 is fair. ["sam"]`
    expect before.json_at("excerpts")
      == `[{"number":null,"author":"lex","words":"roof is unsound","new_readers":["sam"]}]`
    deal.approve_and_release(deal.ann, lex, deal.ask(deal.ann, [1], people(["sam"])))
    expect deal.preview(deal.sue, [1], people(["sam"])).body == before.body
    hers = deal.preview(deal.ann, [2], people(["sam"]))
    expect listed(hers) == `Then 7 is fair. ["sam"]` and excerpts(hers) == ""
    onward = deal.ask(deal.sue, [1], people(["sam"]))
    expect onward.json_at("consents") == `{"ann":"waiting","lex":"waiting"}`

    // If the source reaches her after all, the quotation gets her number for it.
    deal.approve_and_release(deal.ann, lex, deal.ask(deal.ann, [1], people(["sue"])))
    for _ in 0..2 {
      expect deal.message(deal.sue, 3).text_at("text") == advice
      expect deal.message(deal.sue, 1).int_at("quotes.0.number") == 3
      expect excerpts(deal.sue.get(deal.path_of(onward))) == `3 lex: roof is unsound ["sam"]`
      kill()
      start([])
    }
  })
}

test "a whole quotation brings its source, and an excerpt brings nothing that its source quotes" {
  with_server(() => {
    (deal, _) = deal_with_advice()
    whole = if each(true, false) { quoting(2) } else { quoting_words([(2, "Then 7 is fair.")]) }
    _ = deal.say(deal.al, people(["ann"]), "C", whole)
    _ = deal.say(deal.al, people(["ann"]), "D", quoting_words([(2, "7 is fair")]))

    c = deal.preview(deal.al, [3], people(["sue"]))
    expect listed(c) == `Then 7 is fair. ["sue"], C ["sue"]`
    expect excerpts(c) == `1 lex: roof is unsound ["sue"]`
    d = deal.preview(deal.al, [4], people(["sue"]))
    expect listed(d) == `D ["sue"]` and excerpts(d) == `2 ann: 7 is fair ["sue"]`
    expect deal.ask(deal.al, [4], people(["sue"])).json_at("consents")
      == `{"al":"approved","ann":"waiting"}`
  })
}

test "each excerpt is listed once, in the order of its bytes" {
  with_server(() => {
    (deal, _) = deal_with_advice()
    _ = deal.say(deal.al, people(["ann"]), "C", quoting_words([
      (1, "roof is unsound"),
      (1, "Walk away"),
    ]))
    preview = deal.preview(deal.al, [2, 3], globex)
    expect listed(preview) == `Then 7 is fair. ["sue","sam"], C ["sue","sam"]`
    expect excerpts(preview)
      == `1 lex: Walk away ["sue","sam"], 1 lex: roof is unsound ["sue","sam"]`
  })
}

test "an excerpt counts as a message toward the limit of 200" {
  set_time_limit(2m)
  with_server(() => {
    (deal, lex) = deal_with_advice()
    _ = deal.say(lex, acme, List.filled_by(101, i => "<{i}>").join(" "))
    for i in 0..101 {
      _ = deal.say(deal.al, people(["ann"]), "see", quoting_words([(3, "<{i}>")]))
    }

    numbers = List.filled_by(100, i => i + 4)
    asked = deal.ask(deal.al, numbers, people(["sue"]))
    expect asked.int_at("messages.size") == 100 and asked.int_at("excerpts.size") == 100
    expect refusal(deal.ask(deal.al, numbers + [104], people(["sue"]))) == "409 too_many"

    // Message 1 quotes nothing, so it makes exactly 201.
    expect refusal(deal.preview(deal.al, numbers + [1], people(["sue"]))) == "409 too_many"
  })
}

test "having seen an excerpt, a reader still needs consent to see it in another message" {
  with_server(() => {
    (deal, lex) = deal_with_advice()
    deal.approve_and_release(deal.ann, lex, deal.ask(deal.ann, [2], people(["sue"])))
    _ = deal.say(deal.ann, people(["al"]), "Again", quoting_words([(1, "roof is unsound")]))
    again = deal.ask(deal.ann, [3], people(["sue"]))
    expect excerpts(again) == `1 lex: roof is unsound ["sue"]`
    expect refusal(release(deal.ann, deal.path_of(again))) == "409 consent_missing"
  })
}

test "the same words from two messages are one entry, until the viewer can read one of them" {
  with_server(() => {
    (deal, lex) = deal_with_advice()
    _ = deal.say(lex, acme, "I repeat: the roof is unsound.")
    _ = deal.say(deal.ann, acme, "Again", quoting_words([(3, "roof is unsound")]))
    deal.approve_and_release(deal.ann, lex, deal.ask(deal.ann, [2, 4], people(["sue"])))
    deal.approve_and_release(deal.ann, lex, deal.ask(deal.ann, [2], people(["sam"])))
    _ = sign_up("eve")
    expect add(deal.sue, deal.thread, "eve", "Globex").status() == 201

    asked = deal.ask(deal.sue, [1, 2], globex)
    path = deal.path_of(asked)
    expect excerpts(asked) == `null lex: roof is unsound ["sam","eve"]`
    expect excerpts(lex.get(path))
      == `1 lex: roof is unsound ["eve"], 2 lex: roof is unsound ["sam","eve"]`

    deal.approve_and_release(deal.ann, lex, deal.ask(deal.ann, [1], people(["sue"])))
    expect excerpts(deal.sue.get(path))
      == `null lex: roof is unsound ["sam","eve"], 3 lex: roof is unsound ["eve"]`
  })
}

// This is the one exception to rule 8 in NOTES.md. Sue can tell that Al and Ann have Lex's advice.
test "an excerpt's reader sees who got the message that quotes it" {
  with_server(() => {
    (deal, lex) = deal_with_advice()
    _ = deal.say(deal.ann, widest, "Noted.", quoting_words([(1, "unsound")]))
    deal.approve_and_release(deal.ann, lex, deal.ask(deal.ann, [3], people(["sue"])))
    reply = deal.message(deal.sue, 1)
    expect reply.json_at("to") == `["ann","al","lex"]`
    expect reply.json_at("readers") == `["ann","al","lex","sue"]`
  })
}

// In the first world, all three excerpts are from one message. In the second, two are from another,
// which has them in the other order, and which Al can't read.
test "an excerpt's reader can't tell anything else about its source" {
  set_time_limit(5m)
  two_worlds.run(with_server, worlds => {
    (deal, lex) = deal_with_advice()
    secret = worlds.secretly_either(
      owner: lex,
      outsiders: [deal.sue],
      () => deal.message(deal.ann, 1),
      () => {
        _ = deal.say(lex, people(["ann"]), "Walk away, since the roof is unsound.")
        deal.message(deal.ann, 3)
      },
    )

    source = secret.int_at("number")
    quotes = quoting_words([(source, "roof is unsound"), (source, "Walk away")])
    again = deal.say(deal.ann, people(["ann"]), "Again", quotes).int_at("number")
    deal.approve_and_release(deal.ann, lex, deal.ask(deal.ann, [2, again], people(["sue"])))
    expect excerpts(deal.ask(deal.sue, [1, 2], everyone))
      == `null lex: Walk away ["al","sam"], null lex: roof is unsound ["al","sam"]`
  })
}

// In the second world, two other asides quote Lex, and Ann quotes herself as well.
test "an excerpt's author can't tell what quotes them" {
  set_time_limit(5m)
  two_worlds.run(with_server, worlds => {
    (deal, lex) = deal_with_advice()
    quotes = quoting_words([(2, "7 is fair"), (1, "roof is unsound")])
    _ = deal.say(deal.ann, people(["al"]), "Again", quotes)
    _ = deal.say(deal.al, people(["ann"]), "Yes", quoting_words([(1, "roof is unsound")]))
    asked = worlds.secretly_either(
      owner: deal.ann,
      outsiders: [lex, deal.sue],
      () => deal.ask(deal.ann, [2], globex),
      () => deal.ask(deal.ann, [3, 4], everyone),
    )

    expect excerpts(lex.get(deal.path_of(asked))) == `1 lex: roof is unsound ["sue","sam"]`
    expect consent(lex, deal.path_of(asked), true).status() == 204
    expect release(lex, deal.path_of(asked)).status() == 403
  })
}

// ## The words around a quotation

const offer = "We have read the survey with care and we cannot accept 7 million unless you take on "
  + "the whole cost of the roof repairs."

test "a quotation comes with eight words from either side, wherever its message is shown" {
  with_server(() => {
    deal = open_deal()
    Deal { thread, ann, sue, .. } = deal
    _ = deal.say(sue, everyone, offer)

    agreed = deal.say(ann, everyone, "Agreed, then.", quoting_words([(1, "accept 7 million")]))
    expect agreed.json_at("quotes")
      == `[{"number":1,"author":"sue","words":"accept 7 million",`
        + `"before":"read the survey with care and we cannot ",`
        + `"after":" unless you take on the whole cost of"}]`

    ends = deal.say(
      ann,
      everyone,
      "Both ends, and all of it.",
      `,"quotes":[{"message":1,"words":"We have"},{"message":1,"words":"roof repairs."},`
        + `{"message":1}]`,
    )
    expect around(ends) == [
      ("", " read the survey with care and we cannot"),
      ("you take on the whole cost of the ", ""),
      ("", ""),
    ]

    inside = deal.say(ann, everyone, "Inside a word.", quoting_words([(1, "not accept")]))
    expect around(inside)
      == [("read the survey with care and we can", " 7 million unless you take on the whole")]

    repeated = deal.say(ann, everyone, "The first of three.", quoting_words([(1, "the")]))
    expect around(repeated) == [("We have read ", " survey with care and we cannot accept 7")]

    _ = deal.say(sue, everyone, "  Price:\t€18.5m\r\n\r\nClosing:  1 März \n")
    spaced = deal.say(ann, everyone, "Spaces stay.", quoting_words([(6, "8.5m")]))
    expect around(spaced) == [("  Price:\t€1", "\r\n\r\nClosing:  1 März \n")]

    _ = deal.say(sue, everyone, " a b c d e f g h X i j k l m n o p ")
    eight = deal.say(ann, everyone, "Eight and nine.", quoting_words([(8, "X"), (8, " i")]))
    expect around(eight)
      == [(" a b c d e f g h ", " i j k l m n o p "), ("b c d e f g h X", " j k l m n o p ")]

    nested = deal.say(sue, everyone, "Not what it quotes.", quoting_words([(2, "then")]))
    expect around(nested) == [("Agreed, ", ".")]

    for _ in 0..2 {
      page = sue.get("{thread}/messages")
      for sent in [agreed, ends, inside, repeated, spaced, eight, nested] {
        number = sent.int_at("number")
        expect page.json_at("messages.{number - 1}.quotes") == sent.json_at("quotes")
        expect deal.message(sue, number).json_at("quotes") == sent.json_at("quotes")
      }

      kill()
      start([])
    }
  })
}

test "an excerpt's reader gets the words around it only once its source reaches them" {
  with_server(() => {
    (deal, lex) = deal_with_advice()
    deal.approve_and_release(deal.ann, lex, deal.ask(deal.ann, [2], globex))
    expect around(deal.message(deal.al, 2)) == [("The ", ". Walk away above 8.5.")]
    expect around(deal.message(deal.sue, 1)) == [("", "")]

    deal.approve_and_release(deal.ann, lex, deal.ask(deal.ann, [1], people(["sue"])))
    expect around(deal.message(deal.sue, 1)) == [("The ", ". Walk away above 8.5.")]
    expect around(deal.message(deal.sam, 1)) == [("", "")]
  })
}

// ## Declining

test "declining takes back an approval of the same thing, until that's given again" {
  with_server(() => {
    (deal, _) = deal_with_bob()
    a = deal.path_of(deal.ask(deal.ann, [1], people(["sue"])))
    b = deal.path_of(deal.ask(deal.ann, [1], people(["sue"])))
    deal.al_answers(true, [a])
    deal.al_answers(false, [b])
    for _ in 0..2 {
      expect deal.answers_of_al([a, b]) == "declined declined"
      expect deal.ann.get(a).json_at("consents") == `{"al":"declined"}`
      expect refusal(release(deal.ann, a)) == "409 consent_missing"
      expect deal.read_by(deal.sue) == ""
      kill()
      start([])
    }

    deal.al_answers(true, [a])
    expect deal.answers_of_al([a, b]) == "approved declined"
    expect release(deal.ann, a).status() == 204
    expect deal.read_by(deal.sue) == "1 Our limit is 8."
  })
}

test "a requester who declines takes back their own consent to the same thing" {
  with_server(() => {
    (deal, _) = deal_with_bob()
    a = deal.path_of(deal.ask(deal.al, [1], people(["sue"])))
    b = deal.path_of(deal.ask(deal.al, [1], people(["sue"])))
    deal.al_answers(false, [b])
    expect deal.answers_of_al([a, b]) == "declined declined"
    expect refusal(release(deal.al, a)) == "409 consent_missing"

    deal.al_answers(true, [a])
    expect release(deal.al, a).status() == 204
    expect deal.read_by(deal.sue) == "1 Our limit is 8."
  })
}

test "declining takes back just the approvals that list all of it, for all of its readers" {
  with_server(() => {
    (deal, _) = deal_with_bob()
    a = deal.path_of(deal.ask(deal.ann, [1, 2], people(["sue", "sam"])))
    b = deal.path_of(deal.ask(deal.ann, [1], people(["sue"])))
    c = deal.path_of(deal.ask(deal.ann, [1], people(["sue"])))
    d = deal.path_of(deal.ask(deal.ann, [1], people(["sam"])))
    deal.al_answers(true, [a, d])
    deal.al_answers(false, [b])
    expect deal.answers_of_al([a, b, c, d]) == "declined declined waiting approved"
    expect deal.al.get(deal.thread).int_at("awaiting_your_consent") == 1

    deal.al_answers(true, [b])
    deal.al_answers(false, [a])
    expect deal.answers_of_al([a, b, c, d]) == "declined approved waiting approved"
  })
}

test "declining leaves alone a closed disclosure, and another requester's" {
  with_server(() => {
    (deal, bob) = deal_with_bob()
    a = deal.path_of(deal.ask(deal.ann, [1], people(["sue"])))
    b = deal.path_of(deal.ask(deal.ann, [1], people(["sue"])))
    c = deal.path_of(deal.ask(bob, [1], people(["sue"])))
    deal.al_answers(true, [a, c])
    expect deal.ann.post("{a}/withdraw", "").status() == 204

    pages: List<Text> = [
      "/threads",
      deal.thread,
      "{deal.thread}/messages",
      "{deal.thread}/disclosures",
      a,
      b,
      c,
    ]
    seen = pages.map(page => bob.get(page).body)
    deal.al_answers(false, [b])
    expect deal.answers_of_al([a, b, c]) == "approved declined approved"
    expect pages.map(page => bob.get(page).body) == seen
    expect release(bob, c).status() == 204
  })
}

test "declining an excerpt takes back an approval of the same words, whatever their source" {
  with_server(() => {
    (deal, _) = deal_with_bob()
    _ = deal.say(deal.al, acme, "That price is unsound too.")
    for quote in [(2, "unsound"), (each(2, 3), "unsound"), (2, "roof")] {
      _ = deal.say(deal.ann, acme, "See this.", quoting_words([quote]))
    }

    a = deal.path_of(deal.ask(deal.ann, [4], people(["sue"])))
    b = deal.path_of(deal.ask(deal.ann, [5], people(["sue"])))
    c = deal.path_of(deal.ask(deal.ann, [6], people(["sue"])))
    whole = deal.path_of(deal.ask(deal.ann, [2, 3], people(["sue"])))
    deal.al_answers(true, [a, c, whole])
    deal.al_answers(false, [b])
    expect deal.answers_of_al([a, c, whole]) == "declined approved approved"
    expect refusal(release(deal.ann, a)) == "409 consent_missing"
    expect release(deal.ann, c).status() == 204
  })
}

test "declining a message leaves alone an excerpt of it, and another thread's requests" {
  with_server(() => {
    (deal, _) = deal_with_bob()
    other = deal_among(deal.ann, deal.al, deal.sue, deal.sam)
    expect add(deal.ann, other.thread, "bob", "Acme").status() == 201
    for text in ["Our limit is 8.", "The roof is unsound."] { _ = other.say(deal.al, acme, text) }
    _ = deal.say(deal.ann, acme, "See this.", quoting_words([(2, "unsound")]))

    a = deal.path_of(deal.ask(deal.ann, [3], people(["sue"])))
    b = deal.path_of(deal.ask(deal.ann, [2], people(["sue"])))
    c = other.path_of(other.ask(deal.ann, [2], people(["sue"])))
    deal.al_answers(true, [a, c])
    deal.al_answers(false, [b])
    expect deal.answers_of_al([a, c]) == "approved approved"
    expect release(deal.ann, a).status() == 204
    expect deal.read_by(deal.sue) == "1 See this."
    expect deal.message(deal.sue, 1).json_at("quotes")
      == `[{"number":null,"author":"al","words":"unsound","before":"","after":""}]`
  })
}

// Sue is an author in both requests, and Sam is their recipient.
test "nobody but the requester can tell that declining took back an approval" {
  set_time_limit(5m)
  two_worlds.run(with_server, worlds => {
    deal = deal_with_asides()
    (a, b) = (deal.approved_disclosure(), deal.path_of(deal.ask(deal.ann, [4], everyone)))
    _ = worlds.secretly(owner: deal.ann, outsiders: [deal.sue, deal.sam], () => {
      reply = consent(deal.al, b, false)
      expect refusal(release(deal.ann, a)) == "409 consent_missing"
      reply
    })

    expect deal.sue.get(a).json_at("consents") == `{"sue":"approved"}`
    expect consent(deal.sue, a, true).status() == 204
  })
}

test "an excerpt's new readers count together, whichever sources they would get it from" {
  with_server(() => {
    (deal, _) = deal_with_bob()
    for name in ["sue", "sam"] {
      _ = deal.say(deal.al, people(["ann", name]), "It's unsound.")
    }

    for source in 2..=4 {
      _ = deal.say(deal.ann, people(["al"]), "See this.", quoting_words([(source, "unsound")]))
    }

    both = deal.path_of(deal.ask(deal.ann, [6, 7], people(["sue", "sam"])))
    half = deal.path_of(deal.ask(deal.ann, [6], people(["sue", "sam"])))
    expect excerpts(deal.al.get(both)) == `3 al: unsound ["sam"], 4 al: unsound ["sue"]`
    deal.al_answers(true, [both, half])
    deal.al_answers(false, [deal.path_of(deal.ask(deal.ann, [5], people(["sue", "sam"])))])
    expect deal.answers_of_al([both, half]) == "declined approved"
  })
}

// ## Races and failures

test "messages that are sent at once get one number each, in the same order for everyone" {
  with_server(() => {
    deal = open_deal()
    authors = [deal.ann, deal.al, deal.sue]
    numbers = simulate(
      only: [],
      () => tasks.map_index(3, i => deal.say(authors[i], everyone, "{i}").int_at("number")),
    )
    expect numbers.sorted() == [1, 2, 3]
    expect deal.read_by(deal.ann) == deal.read_by(deal.sam)
  })
}

test "when a release races with an author's change of mind, just one of them succeeds" {
  with_server(() => {
    deal = deal_with_asides()
    path = deal.approved_disclosure()
    replies = simulate(only: [], () => tasks.map_index(2, i => {
      if i == 0 { release(deal.ann, path) } else { consent(deal.al, path, false) }
    }))

    expect replies.map(reply => reply.status()).sorted() == [204, 409]
    expect deal.sam.get(deal.thread).int_at("message_count")
      == if replies[0].status() == 204 { 3 } else { 0 }
  })
}

test "when a release races with an excerpt's author declining, just one of them succeeds" {
  with_server(() => {
    (deal, lex) = deal_with_advice()
    path = deal.path_of(deal.ask(deal.ann, [2], people(["sue"])))
    expect consent(lex, path, true).status() == 204
    replies = simulate(only: [], () => tasks.map_index(2, i => {
      if i == 0 { release(deal.ann, path) } else { consent(lex, path, false) }
    }))

    expect replies.map(reply => reply.status()).sorted() == [204, 409]
    expect deal.read_by(deal.sue)
      == if replies[0].status() == 204 { "1 Then 7 is fair." } else { "" }
  })
}

test "a release that races with the declining of another request goes first, or not at all" {
  with_server(() => {
    (deal, _) = deal_with_bob()
    a = deal.path_of(deal.ask(deal.ann, [1], people(["sue"])))
    b = deal.path_of(deal.ask(deal.ann, [1], people(["sue"])))
    deal.al_answers(true, [a])
    statuses = simulate(only: [], () => tasks.map_index(2, i => {
      if i == 0 { release(deal.ann, a).status() } else { consent(deal.al, b, false).status() }
    }))

    expect (statuses, deal.answers_of_al([a, b]), deal.read_by(deal.sue))
      == if statuses[0] == 204 {
        ([204, 204], "approved declined", "1 Our limit is 8.")
      } else {
        ([409, 204], "declined declined", "")
      }
  })
}

test "someone who joins as a message is sent reads it only if its author was told so" {
  with_server(() => {
    (deal, eve) = (open_deal(), sign_up("eve"))
    replies = simulate(only: [], () => tasks.map_index(2, i => {
      if i == 0 {
        deal.say(deal.sue, everyone, "ask 9")
      } else {
        add(deal.al, deal.thread, "eve", "Acme")
      }
    }))

    expect replies.map(reply => reply.status()) == [201, 201]
    is_named = replies[0].json_at("to").contains(`"eve"`)
    expect deal.read_by(eve) == if is_named { "1 ask 9" } else { "" }
  })
}

test "two disclosures that are released at once show each message once" {
  with_server(() => {
    deal = deal_with_asides()
    paths = [deal.approved_disclosure(), deal.approved_disclosure()]
    statuses =
      simulate(only: [], () => tasks.map_index(2, i => release(deal.ann, paths[i]).status()))
    expect statuses == [204, 204]
    expect deal.read_by(deal.sam) == "1 floor 8, 2 take it, 3 agreed"
  })
}

test "whatever fails, an acknowledged message is kept, and a retry doesn't send it twice" {
  with_server(() => {
    deal = open_deal()
    ann = deal.ann.with_header("idempotency-key", "k")
    reply = simulate(() => deal.say(ann, people(["al"]), "pay 8"))
    expect deal.read_by(deal.al) == deal.read_by(deal.ann)
    if reply.end is :status(201) { expect deal.read_by(deal.al) == "1 pay 8" }

    expect deal.say(ann, people(["al"]), "pay 8").status() == 201
    expect deal.read_by(deal.al) == "1 pay 8" and deal.read_by(deal.sue) == ""
  })
}

test "whatever fails, a release shows all of its messages or none" {
  with_server(() => {
    deal = deal_with_asides()
    path = deal.approved_disclosure()
    reply = simulate(() => release(deal.ann, path))
    is_released = deal.ann.get(path).text_at("status") == "released"
    expect is_released or reply.end is not :status(204)
    expect deal.read_by(deal.sam) == if is_released { "1 floor 8, 2 take it, 3 agreed" } else { "" }
    expect deal.read_by(deal.sue)
      == if is_released { "1 floor 8, 2 take it, 3 agreed" } else { "1 floor 8" }
  })
}

test "whatever fails, a consent that was taken back stays taken back" {
  with_server(() => {
    deal = deal_with_asides()
    path = deal.approved_disclosure()
    reply = simulate(() => consent(deal.al, path, false))
    is_declined = deal.al.get(path).text_at("consents.al") == "declined"
    expect is_declined or reply.end is not :status(204)
    expect release(deal.ann, path).status() == if is_declined { 409 } else { 204 }
    expect deal.sam.get(deal.thread).int_at("message_count") == if is_declined { 0 } else { 3 }
  })
}

test "whatever fails, an author's no is saved together with the approvals that it takes back" {
  with_server(() => {
    (deal, _) = deal_with_bob()
    a = deal.path_of(deal.ask(deal.ann, [1], people(["sue"])))
    b = deal.path_of(deal.ask(deal.ann, [1], people(["sue"])))
    deal.al_answers(true, [a])
    reply = simulate(() => consent(deal.al, b, false))
    is_declined = deal.answers_of_al([b]) == "declined"
    expect is_declined or reply.end is not :status(204)
    expect release(deal.ann, a).status() == if is_declined { 409 } else { 204 }
  })
}

// ## Every route

// Makes one negotiation that has nothing to do with any other. The tests below find each route by
// themselves, and start from these requests.
fn set_up_customer(name: Str) -> Customer {
  (owner, spare, seller) = (sign_up(name), log_in(name), sign_up("{name}-seller"))
  thread = open_thread(owner, "{name}'s deal", "{name} Ltd")
  expect add(owner, thread, "{name}-seller", "{name} Supplies").status() == 201
  _ = owner.post("{thread}/messages", "\{\"to\":\"everyone\",\"text\":\"{name} offers\"}")
  expect seller.get("{thread}/reply-audience?message=1").status() == 200
  expect seller.post(
    "{thread}/messages",
    `{"to":"widest","text":"no","answers":[1],"quotes":[{"message":1}]}`,
  ).status() == 201
  _ = owner.post("{thread}/messages", "\{\"to\":{people([name])},\"text\":\"{name} thinks\"}")
  expect owner.post("{thread}/disclosure-preview", proposal([3], everyone)).status() == 200

  // Of these disclosures, one stays open.
  companies = json.object().put("companies", ["{name} Supplies"]).finish()
  groups: List<Text> = [everyone, people(["{name}-seller"]), companies]
  paths = groups.map(
    to => "{thread}/disclosures/{owner.post("{thread}/disclosures", proposal([3], to)).text_at("id")}"
  )
  expect consent(owner, paths[0], true).status() == 204
  expect release(owner, paths[1]).status() == 204
  expect owner.post("{paths[2]}/withdraw", "").status() == 204
  Customer { people: [owner, seller], leavers: [(spare, spare.new_request("POST", "/logout", ""))] }
}

// Every text that a write takes, with % in its place.
const text_inputs: List<(Text, Text)> = [
  ("", `{"title":"%","company":"Acme"}`),
  ("", `{"title":"Sale","company":"%"}`),
  ("/none/participants", `{"name":"%","company":"Acme"}`),
  ("/none/participants", `{"name":"al","company":"%"}`),
  ("/none/messages", `{"to":"everyone","text":"%"}`),
  ("/none/messages", `{"to":"everyone","text":"hi","quotes":[{"message":1,"words":"%"}]}`),
  ("/none/messages", `{"to":{"people":["%"]},"text":"hi"}`),
  ("/none/messages", `{"to":{"companies":["%"]},"text":"hi"}`),
  ("/none/disclosures", `{"messages":[1],"to":{"people":["%"]}}`),
  ("/none/disclosures", `{"messages":[1],"to":{"companies":["%"]}}`),
]

// There's no such thread, so a request that gets as far as the store gets 404.
test "no text that's longer than a message gets into a change" {
  with_server(() => {
    ann = sign_up("ann")
    for (path, body) in text_inputs {
      expect ann.post("/threads{path}", body.replace("%", "a".repeat(200))).status()
        == if path.is_empty() { 201 } else { 404 }
      expect ann.post("/threads{path}", body.replace("%", "a".repeat(10_001))).status() == 400
    }
  })
}

test "each route keeps negotiations apart" {
  set_time_limit(5m)

  // Any member can be brought into a thread by their name, which is how companies meet.
  access_test.run(with_server, set_up_customer, [
    :shared_input("POST /threads/:id/participants", "name"),
  ])
}

test "no sequence of requests breaks a rule, panics or gets a 500" (seed: request_search.Seed) {
  request_search.run(with_server, seed, set_up_customer)
}
