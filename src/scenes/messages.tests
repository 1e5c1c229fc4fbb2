// Sending and reading messages, and the replies that answer or quote them.
import server/scenarios { anonymous, wait }
import server/two_worlds
import ./helpers {
  acme, add, deal_with_bob, everyone, open_deal, open_thread, people, refusal, sign_up, widest,
  with_server,
}

with scenarios

// ## Messages

test "each reader has a thread of their own, with no gaps" {
  with_server(() => {
    deal = open_deal()
    _ = deal.say(deal.sue, everyone, "ask 9")
    expect deal.say(deal.ann, `{"companies":["Acme"]}`, "pay 8").json_at("to") == `["ann","al"]`
    expect deal.say(deal.sam, people(["al", "al"]), "lunch").json_at("to") == `["al","sam"]`
    expect deal.say(deal.ann, everyone, "bid 7").int_at("number") == 3

    expect deal.read_by(deal.al) == "1 ask 9, 2 pay 8, 3 lunch, 4 bid 7"
    expect deal.read_by(deal.sam) == "1 ask 9, 2 lunch, 3 bid 7"
    expect deal.read_by(deal.sue) == "1 ask 9, 2 bid 7"
    expect deal.message(deal.sue, each(-1, 0, 3, Int.max_value())).status() == 404
  })
}

test "a message needs an audience that's in the thread" {
  with_server(() => {
    deal = open_deal()
    expect refusal(deal.say(deal.ann, people(["al", "eve"]), "hi")) == "400 unknown_person"
    expect refusal(deal.say(deal.ann, `{"companies":["Acme","Initech"]}`, "hi"))
      == "400 unknown_company"
    expect deal.say(deal.ann, people([]), "hi").status() == 400
    expect deal.say(deal.ann, "null", "hi").status() == 400
    expect deal.ann.post("{deal.thread}/messages", `{"text":"hi"}`).status() == 400
    expect deal.read_by(deal.ann) == ""
  })
}

test "an audience names people or companies, just as the thread spells them" {
  with_server(() => {
    (deal, _) = deal_with_bob()
    expect refusal(deal.say(deal.ann, people(["Al"]), "hi")) == "400 unknown_person"
    expect refusal(deal.say(deal.ann, `{"companies":["acme"]}`, "hi")) == "400 unknown_company"
    expect refusal(deal.say(deal.ann, `{"people":["al"],"companies":["Globex"]}`, "hi"))
      == "400 bad_request"
    expect deal.ann.get(deal.thread).int_at("message_count") == 2
  })
}

// A terminal takes U+009B as it does ESC [, and this code hides the words that follow it.
test "a message can't carry a terminal's control codes" {
  with_server(() => {
    deal = open_deal()
    expect deal.say(deal.ann, everyone, "We accept\u{9b}8m if you pay the costs").status() == 400
    expect deal.read_by(deal.sue) == ""
  })
}

test "someone who joins late reads nothing from before" {
  with_server(() => {
    (deal, eve) = (open_deal(), sign_up("eve"))
    _ = deal.say(deal.ann, everyone, "before")
    _ = add(deal.ann, deal.thread, "eve", "Acme")
    expect eve.get(deal.thread).json_at("last_activity") == "null"
    _ = deal.say(deal.ann, everyone, "after")
    expect deal.read_by(eve) == "1 after"
  })
}

test "messages come in pages, and the last one sets the time of last activity" {
  with_server(() => {
    deal = open_deal()
    for text in ["a", "b", "c", "d"] {
      wait(1h)
      _ = deal.say(deal.ann, everyone, text)
    }

    page = deal.sue.get("{deal.thread}/messages?after=1&limit=2")
    expect page.int_at("count") == 4 and page.int_at("messages.size") == 2
    expect page.text_at("messages.0.text") == "b"
    expect deal.sue.get("{deal.thread}/messages?after=9").int_at("messages.size") == 0
    expect deal.sue.get(deal.thread).text_at("last_activity")
      == deal.message(deal.sue, 4).text_at("sent_at")
  })
}

test "a page has 50 messages by default, and at most 100" {
  with_server(() => {
    (deal, _) = deal_with_bob()
    for _ in 0..99 { _ = deal.say(deal.al, acme, "More.") }
    for (query, size) in [("", 50), ("?limit=100", 100)] {
      page = deal.ann.get("{deal.thread}/messages{query}")
      expect page.int_at("messages.size") == size and page.int_at("count") == 101
    }

    for query in ["limit=0", "limit=101", "after=-1"] {
      expect refusal(deal.ann.get("{deal.thread}/messages?{query}")) == "400 bad_request"
    }
  })
}

test "an idempotency key is for one request, and for one account" {
  with_server(() => {
    deal = open_deal()
    ann = deal.ann.with_header("idempotency-key", "k1")
    expect deal.say(ann, everyone, "7").status() == 201
    expect refusal(deal.say(ann, everyone, "8")) == "409 key_reused"
    expect deal.say(deal.sue.with_header("idempotency-key", "k1"), everyone, "9").status() == 201
    expect deal.read_by(deal.sam) == "1 7, 2 9"
  })
}

test "an outsider can't tell that an aside was sent" {
  set_time_limit(5m)
  two_worlds.run(with_server, worlds => {
    deal = open_deal()
    _ = deal.say(deal.sue, everyone, "ask 9")
    wait(1h)
    _ = worlds.secretly(
      owner: deal.ann,
      outsiders: [deal.sue, anonymous()],
      () => deal.say(deal.ann, people(["al"]), "pay 8"),
    )

    // Nor do the numbers and ids that come later give it away.
    _ = deal.sue.get(deal.thread)
    _ = deal.say(deal.sue, everyone, "well?")
    _ = open_thread(deal.sue, "Another", "Globex")
    _ = sign_up("eve")
  })
}

// ## Replies

test "the widest audience for a reply is those who can read all that it answers" {
  with_server(() => {
    deal = open_deal()
    _ = deal.say(deal.ann, people(["al", "sue"]), "one")
    _ = deal.say(deal.sam, people(["al", "sue"]), "two")

    path = "{deal.thread}/reply-audience"
    expect deal.al.get("{path}?message=1").body == people(["ann", "al", "sue"])
    expect deal.al.get("{path}?message=1&message=2").body == people(["al", "sue"])
    expect refusal(deal.ann.get("{path}?message=2")) == "400 unknown_message"
    expect deal.al.get(path).status() == 400

    expect deal.say(deal.al, widest, "both", `,"answers":[1,2]`).json_at("to") == `["al","sue"]`
    expect refusal(deal.say(deal.al, widest, "neither")) == "400 not_a_reply"
  })
}

test "a reply may go to fewer people than its source did, but not to others" {
  with_server(() => {
    deal = open_deal()
    _ = deal.say(deal.ann, people(["al", "sue"]), "one")
    expect deal.say(deal.al, people(["ann"]), "two", `,"answers":[1]`).status() == 201
    expect refusal(deal.say(deal.al, each(everyone, people(["sam"])), "no", `,"answers":[1]`))
      == "409 audience_too_wide"
    expect refusal(deal.say(deal.sam, everyone, "no", `,"answers":[1]`)) == "400 unknown_message"
    expect deal.read_by(deal.sam) == ""
  })
}

test "each reader sees what a reply answers by their own numbers" {
  with_server(() => {
    deal = open_deal()
    _ = deal.say(deal.ann, people(["al"]), "pay 8")
    _ = deal.say(deal.sue, everyone, "ask 9")
    expect deal.say(deal.ann, everyone, "bid 7", `,"answers":[2,2]`).json_at("answers") == "[2]"
    expect deal.message(deal.sue, 2).json_at("answers") == "[1]"
  })
}

test "a quotation is a whole message, or words that are really in it" {
  with_server(() => {
    deal = open_deal()
    _ = deal.say(deal.ann, people(["al"]), "pay 8")
    _ = deal.say(deal.sue, everyone, "We ask €9 million")
    _ = deal.say(deal.ann, widest, "no", `,"quotes":[{"message":2,"words":"€9"},{"message":2}]`)

    reply = deal.message(deal.sam, 2)
    expect reply.json_at("quotes.0")
      == `{"number":1,"author":"sue","words":"€9","before":"We ask ","after":" million"}`
    expect reply.text_at("quotes.1.words") == "We ask €9 million"
    expect refusal(deal.say(deal.ann, widest, "yes", `,"quotes":[{"message":2,"words":"€6"}]`))
      == "400 misquoted"
  })
}

test "nobody can quote an aside to an outsider, not even its author" {
  with_server(() => {
    deal = open_deal()
    _ = deal.say(deal.ann, people(["al"]), "pay 8")
    _ = deal.say(deal.sue, everyone, "ask 9")
    both = `,"answers":[2],"quotes":[{"message":1,"words":"8"}]`
    expect refusal(deal.say(each(deal.ann, deal.al), everyone, "see", both))
      == "409 audience_too_wide"
    expect deal.say(deal.al, widest, "see", both).json_at("to") == `["ann","al"]`
    expect deal.read_by(deal.sue) == "1 ask 9"
  })
}

test "a reply takes up to 20 answers and 10 quotations, and a reply audience up to 30 numbers" {
  with_server(() => {
    (deal, _) = deal_with_bob()
    full = deal.say(deal.ann, widest, "Yes.", linking_to_first(20, 10))
    expect full.status() == 201
    expect full.json_at("answers") == "[1]" and full.int_at("quotes.size") == 10
    for too_many in [linking_to_first(21, 10), linking_to_first(20, 11)] {
      expect refusal(deal.say(deal.ann, widest, "Yes.", too_many)) == "400 bad_request"
    }

    path = "{deal.thread}/reply-audience?message=1" + "&message=1".repeat(29)
    expect deal.ann.get(path).body == people(["ann", "al", "bob"])
    expect refusal(deal.ann.get("{path}&message=1")) == "400 bad_request"
  })
}

// The fields of a reply that answers and quotes message 1 that many times.
fn linking_to_first(answers: Size, quotes: Size) -> Text {
  quotations = List.filled(quotes, Text(`{"message":1}`)).join(",")
  ",\"answers\":{List.filled(answers, 1)},\"quotes\":[{quotations}]"
}
