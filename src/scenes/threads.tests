// Opening a thread, and adding people to it.
import server/scenarios { anonymous, wait }
import ./helpers { Deal, add, open_deal, open_thread, refusal, sign_up, with_server }

with scenarios

test "a member opens a thread" {
  with_server(() => {
    ann = sign_up("ann")
    body = `{"title":"Sale of the mill","company":"Acme"}`
    expect ann.post("/threads", body).text_at("title") == "Sale of the mill"
    expect ann.post("/threads", `{"title":" ","company":"Acme"}`).status() == 400
    expect anonymous().post("/threads", body).status() == 401
  })
}

test "only its participants see a thread" {
  with_server(() => {
    Deal { thread, sam, .. } = open_deal()
    expect sam.get(thread).json_at("participants.3")
      == `{"name":"sam","company":"Globex","added_by":"sue"}`

    eve = sign_up("eve")
    expect eve.get(thread).body == eve.get("/threads/none").body
    expect add(eve, thread, "eve", "Initech").status() == 404
    expect eve.get("/threads").int_at("threads.size") == 0
  })
}

test "only a company's own people can add to it, however it's spelled" {
  with_server(() => {
    Deal { thread, ann, sue, .. } = open_deal()
    _ = sign_up("eve")
    expect refusal(add(ann, thread, "eve", "Globex")) == "403 not_your_company"
    expect refusal(add(ann, thread, "eve", " GLOBEX")) == "403 not_your_company"
    expect refusal(add(ann, thread, "SUE", "Acme")) == "409 already_participant"
    expect refusal(add(ann, thread, "nobody", "Acme")) == "400 unknown_person"
    expect add(sue, thread, "Eve", "globex").json_at("participants.4")
      == `{"name":"eve","company":"Globex","added_by":"sue"}`
  })
}

test "nobody can be added under a company or a name that looks just like another's" {
  with_server(() => {
    Deal { thread, ann, sue, .. } = open_deal()
    for name in ["eve", "Sue Smith", "Sue  Smith"] { _ = sign_up(name) }
    expect add(sue, thread, "Sue Smith", "Globex").status() == 201
    (name, company) = each(("eve", "Globex\u{200b}"), ("Sue  Smith", "Acme"))
    expect refusal(add(ann, thread, name, company)) == "409 look_alike"
    expect sue.get(thread).int_at("participants.size") == 5
  })
}

test "a look-alike account keeps the real one out, and other reasons to refuse come first" {
  with_server(() => {
    Deal { thread, ann, sue, .. } = open_deal()
    for name in ["l ex", "lex"] { _ = sign_up(name) }
    expect add(ann, thread, "l ex", "Acme").status() == 201
    expect refusal(add(sue, thread, "lex", "Globex")) == "409 look_alike"
    expect refusal(add(sue, thread, "lex", "Acme")) == "403 not_your_company"
    expect refusal(add(sue, thread, "al", "Acme")) == "409 already_participant"
  })
}

test "a company that matches the adder's only by taking one letter for several is refused" {
  with_server(() => {
    (ann, sue) = (sign_up("ann"), sign_up("sue"))
    for (own, other) in [
      ("Weiß", "Weiss"),
      ("Weiß", "WEISS"),
      ("Weiss", "Weiß"),
      ("fin", "\u{fb01}n"),
    ] {
      thread = open_thread(ann, "Sale", own)
      expect refusal(add(ann, thread, "sue", other)) == "409 look_alike"
      expect sue.get(thread).status() == 404
    }
  })
}

test "case, spaces at either end and an accent's encoding don't make another company" {
  with_server(() => {
    ann = sign_up("ann")
    _ = sign_up("al")
    for (own, typed) in [("Weiß", " WEIß "), ("Müller", "MÜLLER"), ("Müller", "Mu\u{308}ller")] {
      expect add(ann, open_thread(ann, "Sale", own), "al", typed).text_at("participants.1.company")
        == own
    }
  })
}

test "someone else's company is theirs, even with one letter taken for several" {
  with_server(() => {
    ann = sign_up("ann")
    for name in ["sue", "sam"] { _ = sign_up(name) }
    thread = open_thread(ann, "Sale", "Müller")
    expect add(ann, thread, "sue", "Weiß").status() == 201
    expect refusal(add(ann, thread, "sam", "Weiss")) == "403 not_your_company"
  })
}

test "a member whose name is an email address can be added" {
  with_server(() => {
    (ann, sue) = (sign_up("ann"), sign_up("sue@globex.com"))
    others: List<Text> = ["Sue @ Globex", "sue@"]
    clients = others.map(name => sign_up(name))
    thread = open_thread(ann, "Sale", "Acme")
    expect add(ann, thread, "SUE@GLOBEX.COM", "Globex").json_at("participants.1")
      == `{"name":"sue@globex.com","company":"Globex","added_by":"ann"}`
    for name in others { expect add(sue, thread, name, "Globex").status() == 201 }

    sent = ann.post("{thread}/messages", `{"to":{"people":["sue@globex.com"]},"text":"hi"}`)
    expect sent.json_at("readers") == `["ann","sue@globex.com"]`
    expect ([sue] + clients).map(it => it.get(thread).int_at("message_count")) == [1, 0, 0]
    expect refusal(add(ann, thread, "Sue@Globex.com", "Acme")) == "409 already_participant"
    expect refusal(add(ann, thread, "nobody@globex.com", "Acme")) == "400 unknown_person"
  })
}

test "an account's name doesn't pair the long s with S" {
  with_server(() => {
    Deal { thread, ann, .. } = open_deal()
    _ = sign_up("ſx")
    expect refusal(add(ann, thread, "SX", "Acme")) == "400 unknown_person"
    added = add(ann, thread, "ſX", "Acme")
    expect added.status() == 201 and added.text_at("participants.4.name") == "ſx"
  })
}

// Other writers wait while a name is looked up, and one with this many accents is slow to compare.
test "a huge name is refused before it's looked up" {
  with_server(() => {
    Deal { thread, ann, .. } = open_deal()
    name = "a" + "\u{301}\u{316}".repeat(10_000)
    expect refusal(add(ann, thread, name, "Acme")) == "400 bad_request"
  })
}

test "threads are listed newest first, in pages" {
  with_server(() => {
    ann = sign_up("ann")
    for title in ["one", "two", "six"] {
      _ = open_thread(ann, title, "Acme")
      wait(1s)
    }

    first = ann.get("/threads?limit=2")
    expect first.text_at("threads.0.title") == "six" and first.text_at("threads.1.title") == "two"
    last = ann.get("/threads?limit=2&cursor={first.text_at("next")}")
    expect last.text_at("threads.0.title") == "one" and last.json_at("next") == "null"
  })
}
