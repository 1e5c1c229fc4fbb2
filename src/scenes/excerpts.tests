// Disclosing part of a message, and the words that are shown around a quotation.
import server/scenarios { kill, start }
import server/two_worlds
import ./helpers {
  Deal, acme, add, advice, around, consent, deal_with_advice, everyone, excerpts, globex, listed,
  open_deal, people, quoting, quoting_words, refusal, release, sign_up, widest, with_server,
}

with scenarios

// ## Excerpts

test "a preview lists an excerpt for those who wouldn't have its source" {
  with_server(() => {
    (deal, _) = deal_with_advice()
    alone = deal.preview(deal.ann, [2], people(["sue"]))
    expect listed(alone) == `Then 7 is fair. ["sue"]`
    expect alone.json_at("excerpts")
      == `[{"number":1,"author":"lex","words":"roof is unsound","new_readers":["sue"]}]`

    both = deal.preview(deal.ann, [1, 2], people(["sue"]))
    expect listed(both) == advice + ` ["sue"], Then 7 is fair. ["sue"]`
    expect both.json_at("excerpts") == "[]"

    to_author = deal.preview(deal.ann, [2], people(["lex"]))
    expect listed(to_author) == `Then 7 is fair. ["lex"]` and excerpts(to_author) == ""
  })
}

test "an excerpt needs its author's consent, and its reader gets nothing else of the source" {
  with_server(() => {
    (deal, lex) = deal_with_advice()
    asked = deal.ask(deal.ann, [2], people(["sue"]))
    path = deal.path_of(asked)
    expect excerpts(asked) == `1 lex: roof is unsound ["sue"]`
    expect lex.get(deal.thread).int_at("awaiting_your_consent") == 1
    his = lex.get(path)
    expect his.json_at("messages") == "[]" and excerpts(his) == excerpts(asked)
    expect his.json_at("consents") == `{"lex":"waiting"}`
    expect not lex.get("{deal.thread}/disclosures").contains("excerpts")
    expect refusal(release(deal.ann, path)) == "409 consent_missing"

    deal.approve_and_release(deal.ann, lex, asked)
    expect deal.sue.get(deal.thread).int_at("message_count") == 1
    expect deal.read_by(deal.sue) == "1 Then 7 is fair."
    expect deal.message(deal.sue, 1).json_at("quotes")
      == `[{"number":null,"author":"lex","words":"roof is unsound","before":"","after":""}]`
    for page in ["", "/messages", "/messages/1", "/messages/2", "/disclosures"] {
      expect not deal.sue.get(deal.thread + page).contains("Walk away")
    }

    expect deal.sue.get(path).status() == 404
    expect deal.message(lex, 1).json_at("readers") == `["ann","al","lex"]`

    // She can quote the message's own text, but not the excerpt in it.
    expect deal.say(deal.sue, widest, "No.", quoting_words([(1, "7 is fair")])).json_at("to")
      == `["ann","al","sue"]`
    expect refusal(deal.say(deal.sue, widest, "No.", quoting_words([(1, "roof is unsound")])))
      == "400 misquoted"

    // Nor does she learn who else can read its source.
    before = deal.preview(deal.sue, [1], people(["sam"]))
    expect listed(before) == `Then 7 is fair. ["sam"]`
    expect before.json_at("excerpts")
      == `[{"number":null,"author":"lex","words":"roof is unsound","new_readers":["sam"]}]`
    deal.approve_and_release(deal.ann, lex, deal.ask(deal.ann, [1], people(["sam"])))
    expect deal.preview(deal.sue, [1], people(["sam"])).body == before.body
    hers = deal.preview(deal.ann, [2], people(["sam"]))
    expect listed(hers) == `Then 7 is fair. ["sam"]` and excerpts(hers) == ""
    onward = deal.ask(deal.sue, [1], people(["sam"]))
    expect onward.json_at("consents") == `{"ann":"waiting","lex":"waiting"}`

    // If the source reaches her after all, the quotation gets her number for it.
    deal.approve_and_release(deal.ann, lex, deal.ask(deal.ann, [1], people(["sue"])))
    for _ in 0..2 {
      expect deal.message(deal.sue, 3).text_at("text") == advice
      expect deal.message(deal.sue, 1).int_at("quotes.0.number") == 3
      expect excerpts(deal.sue.get(deal.path_of(onward))) == `3 lex: roof is unsound ["sam"]`
      kill()
      start([])
    }
  })
}

test "a whole quotation brings its source, and an excerpt brings nothing that its source quotes" {
  with_server(() => {
    (deal, _) = deal_with_advice()
    whole = if each(true, false) { quoting(2) } else { quoting_words([(2, "Then 7 is fair.")]) }
    _ = deal.say(deal.al, people(["ann"]), "C", whole)
    _ = deal.say(deal.al, people(["ann"]), "D", quoting_words([(2, "7 is fair")]))

    c = deal.preview(deal.al, [3], people(["sue"]))
    expect listed(c) == `Then 7 is fair. ["sue"], C ["sue"]`
    expect excerpts(c) == `1 lex: roof is unsound ["sue"]`
    d = deal.preview(deal.al, [4], people(["sue"]))
    expect listed(d) == `D ["sue"]` and excerpts(d) == `2 ann: 7 is fair ["sue"]`
    expect deal.ask(deal.al, [4], people(["sue"])).json_at("consents")
      == `{"al":"approved","ann":"waiting"}`
  })
}

test "each excerpt is listed once, in the order of its bytes" {
  with_server(() => {
    (deal, _) = deal_with_advice()
    _ = deal.say(deal.al, people(["ann"]), "C", quoting_words([
      (1, "roof is unsound"),
      (1, "Walk away"),
    ]))
    preview = deal.preview(deal.al, [2, 3], globex)
    expect listed(preview) == `Then 7 is fair. ["sue","sam"], C ["sue","sam"]`
    expect excerpts(preview)
      == `1 lex: Walk away ["sue","sam"], 1 lex: roof is unsound ["sue","sam"]`
  })
}

test "an excerpt counts as a message toward the limit of 200" {
  set_time_limit(2m)
  with_server(() => {
    (deal, lex) = deal_with_advice()
    _ = deal.say(lex, acme, List.filled_by(101, i => "<{i}>").join(" "))
    for i in 0..101 {
      _ = deal.say(deal.al, people(["ann"]), "see", quoting_words([(3, "<{i}>")]))
    }

    numbers = List.filled_by(100, i => i + 4)
    asked = deal.ask(deal.al, numbers, people(["sue"]))
    expect asked.int_at("messages.size") == 100 and asked.int_at("excerpts.size") == 100
    expect refusal(deal.ask(deal.al, numbers + [104], people(["sue"]))) == "409 too_many"

    // Message 1 quotes nothing, so it makes exactly 201.
    expect refusal(deal.preview(deal.al, numbers + [1], people(["sue"]))) == "409 too_many"
  })
}

test "having seen an excerpt, a reader still needs consent to see it in another message" {
  with_server(() => {
    (deal, lex) = deal_with_advice()
    deal.approve_and_release(deal.ann, lex, deal.ask(deal.ann, [2], people(["sue"])))
    _ = deal.say(deal.ann, people(["al"]), "Again", quoting_words([(1, "roof is unsound")]))
    again = deal.ask(deal.ann, [3], people(["sue"]))
    expect excerpts(again) == `1 lex: roof is unsound ["sue"]`
    expect refusal(release(deal.ann, deal.path_of(again))) == "409 consent_missing"
  })
}

test "the same words from two messages are one entry, until the viewer can read one of them" {
  with_server(() => {
    (deal, lex) = deal_with_advice()
    _ = deal.say(lex, acme, "I repeat: the roof is unsound.")
    _ = deal.say(deal.ann, acme, "Again", quoting_words([(3, "roof is unsound")]))
    deal.approve_and_release(deal.ann, lex, deal.ask(deal.ann, [2, 4], people(["sue"])))
    deal.approve_and_release(deal.ann, lex, deal.ask(deal.ann, [2], people(["sam"])))
    _ = sign_up("eve")
    expect add(deal.sue, deal.thread, "eve", "Globex").status() == 201

    asked = deal.ask(deal.sue, [1, 2], globex)
    path = deal.path_of(asked)
    expect excerpts(asked) == `null lex: roof is unsound ["sam","eve"]`
    expect excerpts(lex.get(path))
      == `1 lex: roof is unsound ["eve"], 2 lex: roof is unsound ["sam","eve"]`

    deal.approve_and_release(deal.ann, lex, deal.ask(deal.ann, [1], people(["sue"])))
    expect excerpts(deal.sue.get(path))
      == `null lex: roof is unsound ["sam","eve"], 3 lex: roof is unsound ["eve"]`
  })
}

// This is the one exception to rule 8 in NOTES.md. Sue can tell that Al and Ann have Lex's advice.
test "an excerpt's reader sees who got the message that quotes it" {
  with_server(() => {
    (deal, lex) = deal_with_advice()
    _ = deal.say(deal.ann, widest, "Noted.", quoting_words([(1, "unsound")]))
    deal.approve_and_release(deal.ann, lex, deal.ask(deal.ann, [3], people(["sue"])))
    reply = deal.message(deal.sue, 1)
    expect reply.json_at("to") == `["ann","al","lex"]`
    expect reply.json_at("readers") == `["ann","al","lex","sue"]`
  })
}

// In the first world, all three excerpts are from one message. In the second, two are from another,
// which has them in the other order, and which Al can't read.
test "an excerpt's reader can't tell anything else about its source" {
  set_time_limit(5m)
  two_worlds.run(with_server, worlds => {
    (deal, lex) = deal_with_advice()
    secret = worlds.secretly_either(
      owner: lex,
      outsiders: [deal.sue],
      () => deal.message(deal.ann, 1),
      () => {
        _ = deal.say(lex, people(["ann"]), "Walk away, since the roof is unsound.")
        deal.message(deal.ann, 3)
      },
    )

    source = secret.int_at("number")
    quotes = quoting_words([(source, "roof is unsound"), (source, "Walk away")])
    again = deal.say(deal.ann, people(["ann"]), "Again", quotes).int_at("number")
    deal.approve_and_release(deal.ann, lex, deal.ask(deal.ann, [2, again], people(["sue"])))
    expect excerpts(deal.ask(deal.sue, [1, 2], everyone))
      == `null lex: Walk away ["al","sam"], null lex: roof is unsound ["al","sam"]`
  })
}

// In the second world, two other asides quote Lex, and Ann quotes herself as well.
test "an excerpt's author can't tell what quotes them" {
  set_time_limit(5m)
  two_worlds.run(with_server, worlds => {
    (deal, lex) = deal_with_advice()
    quotes = quoting_words([(2, "7 is fair"), (1, "roof is unsound")])
    _ = deal.say(deal.ann, people(["al"]), "Again", quotes)
    _ = deal.say(deal.al, people(["ann"]), "Yes", quoting_words([(1, "roof is unsound")]))
    asked = worlds.secretly_either(
      owner: deal.ann,
      outsiders: [lex, deal.sue],
      () => deal.ask(deal.ann, [2], globex),
      () => deal.ask(deal.ann, [3, 4], everyone),
    )

    expect excerpts(lex.get(deal.path_of(asked))) == `1 lex: roof is unsound ["sue","sam"]`
    expect consent(lex, deal.path_of(asked), true).status() == 204
    expect release(lex, deal.path_of(asked)).status() == 403
  })
}

// ## The words around a quotation

const offer = "We have read the survey with care and we cannot accept 7 million unless you take on "
  + "the whole cost of the roof repairs."

test "a quotation comes with eight words from either side, wherever its message is shown" {
  with_server(() => {
    deal = open_deal()
    Deal { thread, ann, sue, .. } = deal
    _ = deal.say(sue, everyone, offer)

    agreed = deal.say(ann, everyone, "Agreed, then.", quoting_words([(1, "accept 7 million")]))
    expect agreed.json_at("quotes")
      == `[{"number":1,"author":"sue","words":"accept 7 million",`
        + `"before":"read the survey with care and we cannot ",`
        + `"after":" unless you take on the whole cost of"}]`

    ends = deal.say(
      ann,
      everyone,
      "Both ends, and all of it.",
      `,"quotes":[{"message":1,"words":"We have"},{"message":1,"words":"roof repairs."},`
        + `{"message":1}]`,
    )
    expect around(ends) == [
      ("", " read the survey with care and we cannot"),
      ("you take on the whole cost of the ", ""),
      ("", ""),
    ]

    inside = deal.say(ann, everyone, "Inside a word.", quoting_words([(1, "not accept")]))
    expect around(inside)
      == [("read the survey with care and we can", " 7 million unless you take on the whole")]

    repeated = deal.say(ann, everyone, "The first of three.", quoting_words([(1, "the")]))
    expect around(repeated) == [("We have read ", " survey with care and we cannot accept 7")]

    _ = deal.say(sue, everyone, "  Price:\t€18.5m\r\n\r\nClosing:  1 März \n")
    spaced = deal.say(ann, everyone, "Spaces stay.", quoting_words([(6, "8.5m")]))
    expect around(spaced) == [("  Price:\t€1", "\r\n\r\nClosing:  1 März \n")]

    _ = deal.say(sue, everyone, " a b c d e f g h X i j k l m n o p ")
    eight = deal.say(ann, everyone, "Eight and nine.", quoting_words([(8, "X"), (8, " i")]))
    expect around(eight)
      == [(" a b c d e f g h ", " i j k l m n o p "), ("b c d e f g h X", " j k l m n o p ")]

    nested = deal.say(sue, everyone, "Not what it quotes.", quoting_words([(2, "then")]))
    expect around(nested) == [("Agreed, ", ".")]

    for _ in 0..2 {
      page = sue.get("{thread}/messages")
      for sent in [agreed, ends, inside, repeated, spaced, eight, nested] {
        number = sent.int_at("number")
        expect page.json_at("messages.{number - 1}.quotes") == sent.json_at("quotes")
        expect deal.message(sue, number).json_at("quotes") == sent.json_at("quotes")
      }

      kill()
      start([])
    }
  })
}

test "an excerpt's reader gets the words around it only once its source reaches them" {
  with_server(() => {
    (deal, lex) = deal_with_advice()
    deal.approve_and_release(deal.ann, lex, deal.ask(deal.ann, [2], globex))
    expect around(deal.message(deal.al, 2)) == [("The ", ". Walk away above 8.5.")]
    expect around(deal.message(deal.sue, 1)) == [("", "")]

    deal.approve_and_release(deal.ann, lex, deal.ask(deal.ann, [1], people(["sue"])))
    expect around(deal.message(deal.sue, 1)) == [("The ", ". Walk away above 8.5.")]
    expect around(deal.message(deal.sam, 1)) == [("", "")]
  })
}
