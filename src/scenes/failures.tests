// Requests that race with each other, and requests that meet a crash, a bad disk or a lost reply.
import tasks
import server/scenarios
import ./helpers {
  add, consent, deal_with_advice, deal_with_asides, deal_with_bob, everyone, open_deal, people,
  release, sign_up, with_server,
}

with scenarios

test "messages that are sent at once get one number each, in the same order for everyone" {
  with_server(() => {
    deal = open_deal()
    authors = [deal.ann, deal.al, deal.sue]
    numbers = simulate(
      only: [],
      () => tasks.map_index(3, i => deal.say(authors[i], everyone, "{i}").int_at("number")),
    )
    expect numbers.sorted() == [1, 2, 3]
    expect deal.read_by(deal.ann) == deal.read_by(deal.sam)
  })
}

test "when a release races with an author's change of mind, just one of them succeeds" {
  with_server(() => {
    deal = deal_with_asides()
    path = deal.approved_disclosure()
    replies = simulate(only: [], () => tasks.map_index(2, i => {
      if i == 0 { release(deal.ann, path) } else { consent(deal.al, path, false) }
    }))

    expect replies.map(reply => reply.status()).sorted() == [204, 409]
    expect deal.sam.get(deal.thread).int_at("message_count")
      == if replies[0].status() == 204 { 3 } else { 0 }
  })
}

test "when a release races with an excerpt's author declining, just one of them succeeds" {
  with_server(() => {
    (deal, lex) = deal_with_advice()
    path = deal.path_of(deal.ask(deal.ann, [2], people(["sue"])))
    expect consent(lex, path, true).status() == 204
    replies = simulate(only: [], () => tasks.map_index(2, i => {
      if i == 0 { release(deal.ann, path) } else { consent(lex, path, false) }
    }))

    expect replies.map(reply => reply.status()).sorted() == [204, 409]
    expect deal.read_by(deal.sue)
      == if replies[0].status() == 204 { "1 Then 7 is fair." } else { "" }
  })
}

test "a release that races with the declining of another request goes first, or not at all" {
  with_server(() => {
    (deal, _) = deal_with_bob()
    a = deal.path_of(deal.ask(deal.ann, [1], people(["sue"])))
    b = deal.path_of(deal.ask(deal.ann, [1], people(["sue"])))
    deal.al_answers(true, [a])
    statuses = simulate(only: [], () => tasks.map_index(2, i => {
      if i == 0 { release(deal.ann, a).status() } else { consent(deal.al, b, false).status() }
    }))

    expect (statuses, deal.answers_of_al([a, b]), deal.read_by(deal.sue))
      == if statuses[0] == 204 {
        ([204, 204], "approved declined", "1 Our limit is 8.")
      } else {
        ([409, 204], "declined declined", "")
      }
  })
}

test "someone who joins as a message is sent reads it only if its author was told so" {
  with_server(() => {
    (deal, eve) = (open_deal(), sign_up("eve"))
    replies = simulate(only: [], () => tasks.map_index(2, i => {
      if i == 0 {
        deal.say(deal.sue, everyone, "ask 9")
      } else {
        add(deal.al, deal.thread, "eve", "Acme")
      }
    }))

    expect replies.map(reply => reply.status()) == [201, 201]
    is_named = replies[0].json_at("to").contains(`"eve"`)
    expect deal.read_by(eve) == if is_named { "1 ask 9" } else { "" }
  })
}

test "two disclosures that are released at once show each message once" {
  with_server(() => {
    deal = deal_with_asides()
    paths = [deal.approved_disclosure(), deal.approved_disclosure()]
    statuses =
      simulate(only: [], () => tasks.map_index(2, i => release(deal.ann, paths[i]).status()))
    expect statuses == [204, 204]
    expect deal.read_by(deal.sam) == "1 floor 8, 2 take it, 3 agreed"
  })
}

test "whatever fails, an acknowledged message is kept, and a retry doesn't send it twice" {
  with_server(() => {
    deal = open_deal()
    ann = deal.ann.with_header("idempotency-key", "k")
    reply = simulate(() => deal.say(ann, people(["al"]), "pay 8"))
    expect deal.read_by(deal.al) == deal.read_by(deal.ann)
    if reply.end is :status(201) { expect deal.read_by(deal.al) == "1 pay 8" }

    expect deal.say(ann, people(["al"]), "pay 8").status() == 201
    expect deal.read_by(deal.al) == "1 pay 8" and deal.read_by(deal.sue) == ""
  })
}

test "whatever fails, a release shows all of its messages or none" {
  with_server(() => {
    deal = deal_with_asides()
    path = deal.approved_disclosure()
    reply = simulate(() => release(deal.ann, path))
    is_released = deal.ann.get(path).text_at("status") == "released"
    expect is_released or reply.end is not :status(204)
    expect deal.read_by(deal.sam) == if is_released { "1 floor 8, 2 take it, 3 agreed" } else { "" }
    expect deal.read_by(deal.sue)
      == if is_released { "1 floor 8, 2 take it, 3 agreed" } else { "1 floor 8" }
  })
}

test "whatever fails, a consent that was taken back stays taken back" {
  with_server(() => {
    deal = deal_with_asides()
    path = deal.approved_disclosure()
    reply = simulate(() => consent(deal.al, path, false))
    is_declined = deal.al.get(path).text_at("consents.al") == "declined"
    expect is_declined or reply.end is not :status(204)
    expect release(deal.ann, path).status() == if is_declined { 409 } else { 204 }
    expect deal.sam.get(deal.thread).int_at("message_count") == if is_declined { 0 } else { 3 }
  })
}

test "whatever fails, an author's no is saved together with the approvals that it takes back" {
  with_server(() => {
    (deal, _) = deal_with_bob()
    a = deal.path_of(deal.ask(deal.ann, [1], people(["sue"])))
    b = deal.path_of(deal.ask(deal.ann, [1], people(["sue"])))
    deal.al_answers(true, [a])
    reply = simulate(() => consent(deal.al, b, false))
    is_declined = deal.answers_of_al([b]) == "declined"
    expect is_declined or reply.end is not :status(204)
    expect release(deal.ann, a).status() == if is_declined { 409 } else { 204 }
  })
}
