// What the scenes share. A scene runs the real server on a simulated network, disk and clock.
import json { Json }
import server/scenarios { Reply, TestClient, anonymous, as_user }
import /src/main

// ## Accounts and threads

pub fn with_server(scene: fn()) { scenarios.run(main.main, scene) }

pub fn sign_up(name: Str) -> TestClient {
  as_user(name).with_login(anonymous().post("/join", "name={name}&password={name}+password", :form))
}

pub fn log_in(name: Str) -> TestClient {
  as_user(name)
    .with_login(anonymous().post("/login", "name={name}&password={name}+password", :form))
}

// Returns the new thread's path.
pub fn open_thread(opener: TestClient, title: Str, company: Str) -> Text {
  reply =
    opener.post("/threads", json.object().put("title", title).put("company", company).finish())
  "/threads/{reply.text_at("id")}"
}

pub fn add(by: TestClient, thread: Str, name: Str, company: Str) -> Reply {
  by.post("{thread}/participants", json.object().put("name", name).put("company", company).finish())
}

// A refusal's status and code, as in "409 too_many".
pub fn refusal(reply: Reply) -> Text { "{reply.status()} {reply.text_at("error")}" }

// Ann buys for Acme, and Al is her lawyer. Sue sells for Globex, and Sam is hers.
pub data Deal { thread: Text, ann: TestClient, al: TestClient, sue: TestClient, sam: TestClient }

pub fn open_deal() -> Deal {
  deal_among(sign_up("ann"), sign_up("al"), sign_up("sue"), sign_up("sam"))
}

pub fn deal_among(ann: TestClient, al: TestClient, sue: TestClient, sam: TestClient) -> Deal {
  thread = open_thread(ann, "Sale of the mill", "Acme")
  expect add(ann, thread, "al", "Acme").status() == 201
  expect add(ann, thread, "sue", "Globex").status() == 201
  expect add(sue, thread, "sam", "Globex").status() == 201
  Deal { thread, ann, al, sue, sam }
}

// Signs someone up, and has Ann add them to Acme.
pub fn Deal.hire(self, name: Str) -> TestClient {
  newcomer = sign_up(name)
  expect add(@ann, @thread, name, "Acme").status() == 201
  newcomer
}

// ## Messages

pub const everyone = `"everyone"`
pub const widest = `"widest"`
pub const acme = `{"companies":["Acme"]}`
pub const globex = `{"companies":["Globex"]}`

pub fn people(names: [Text]) -> Text { json.object().put("people", names).finish() }

pub fn quoting(number: Int) -> Text { ",\"quotes\":[\{\"message\":{number}}]" }

data Quotation is Json { message: Int, words: Text }

pub fn quoting_words(quotes: [(Int, Str)]) -> Text {
  ",\"quotes\":" + json.encode(quotes.map(((message, words)) => Quotation { message, words }))
}

// `to` is JSON, and `more` is any other fields, each after a comma.
pub fn Deal.say(self, author: TestClient, to: Str, text: Str, more: Str = "") -> Reply {
  author.post("{@thread}/messages", "\{\"to\":{to},\"text\":{json.quote(text)}{more}}")
}

pub fn Deal.message(self, reader: TestClient, number: Int) -> Reply {
  reader.get("{@thread}/messages/{number}")
}

// The reader's whole thread, as in "1 hello, 2 goodbye".
pub fn Deal.read_by(self, reader: TestClient) -> Text {
  page = reader.get("{@thread}/messages")
  List
    .filled_by(page.int_at("messages.size"), i => {
      "{page.int_at("messages.{i}.number")} {page.text_at("messages.{i}.text")}"
    })
    .join(", ")
}

// The `before` and `after` of each of a message's quotations.
pub fn around(message: Reply) -> List<(Text, Text)> {
  List.filled_by(message.int_at("quotes.size"), i => {
    (message.text_at("quotes.{i}.before"), message.text_at("quotes.{i}.after"))
  })
}

// ## Disclosures

pub fn proposal(numbers: [Int], to: Str) -> Text { "\{\"messages\":{numbers},\"to\":{to}}" }

pub fn Deal.preview(self, by: TestClient, numbers: [Int], to: Str) -> Reply {
  by.post("{@thread}/disclosure-preview", proposal(numbers, to))
}

pub fn Deal.ask(self, by: TestClient, numbers: [Int], to: Str) -> Reply {
  by.post("{@thread}/disclosures", proposal(numbers, to))
}

pub fn Deal.path_of(self, disclosure: Reply) -> Text {
  "{@thread}/disclosures/{disclosure.text_at("id")}"
}

pub fn consent(author: TestClient, disclosure: Str, approves: Bool) -> Reply {
  author.put("{disclosure}/consent", json.object().put("approve", approves).finish())
}

pub fn release(by: TestClient, disclosure: Str) -> Reply { by.post("{disclosure}/release", "") }

// Releases a disclosure that waits for nobody but `author`.
pub fn Deal.approve_and_release(self, by: TestClient, author: TestClient, asked: Reply) {
  expect consent(author, @path_of(asked), true).status() == 204
  expect release(by, @path_of(asked)).status() == 204
}

pub fn Deal.al_answers(self, approves: Bool, paths: [Text]) {
  for path in paths { expect consent(@al, path, approves).status() == 204 }
}

// Al's answer in each of these disclosures, as in "approved waiting".
pub fn Deal.answers_of_al(self, paths: [Text]) -> Text {
  paths.map(path => @al.get(path).text_at("consents.al")).join(" ")
}

// The messages that a preview or a disclosure lists, as in `pay 8 ["sue"], agreed ["sue"]`.
pub fn listed(reply: Reply) -> Text {
  List
    .filled_by(reply.int_at("messages.size"), i => {
      "{reply.text_at("messages.{i}.text")} {reply.json_at("messages.{i}.new_readers")}"
    })
    .join(", ")
}

// The excerpts that a preview or a disclosure lists, as in `null lex: roof ["sue"]`.
pub fn excerpts(reply: Reply) -> Text {
  List
    .filled_by(reply.int_at("excerpts.size"), i => {
      at = "excerpts.{i}"
      (number, author) = (reply.json_at("{at}.number"), reply.text_at("{at}.author"))
      "{number} {author}: {reply.text_at("{at}.words")} {reply.json_at("{at}.new_readers")}"
    })
    .join(", ")
}

// ## Deals that are under way

// Bob, whom this returns too, is also of Acme. Al has sent Acme two messages.
pub fn deal_with_bob() -> (Deal, TestClient) {
  deal = open_deal()
  bob = deal.hire("bob")
  for text in ["Our limit is 8.", "The roof is unsound."] { _ = deal.say(deal.al, acme, text) }
  (deal, bob)
}

// Ann's message 4 answers her 3, and quotes Al's 2, which quotes Sue's 1. Sam can read none of
// them.
pub fn deal_with_asides() -> Deal {
  deal = open_deal()
  _ = deal.say(deal.sue, people(["ann", "al"]), "floor 8")
  _ = deal.say(deal.al, people(["ann"]), "take it", quoting(1))
  _ = deal.say(deal.ann, people(["al"]), "we have 9")
  _ = deal.say(deal.ann, widest, "agreed", `,"answers":[3]` + quoting(2))
  deal
}

// Returns the path of Ann's disclosure of her message 4 to everyone, which each author has
// approved.
pub fn Deal.approved_disclosure(self) -> Text {
  path = @path_of(@ask(@ann, [4], everyone))
  for author in [@al, @sue] { expect consent(author, path, true).status() == 204 }
  path
}

pub const advice = "The roof is unsound. Walk away above 8.5."

// Lex, whom this returns too, has advised Acme. Ann has sent Al an aside that quotes three words of
// that. For Ann and Al, those are messages 1 and 2.
pub fn deal_with_advice() -> (Deal, TestClient) {
  deal = open_deal()
  lex = deal.hire("lex")
  _ = deal.say(lex, acme, advice)
  _ = deal.say(deal.ann, people(["al"]), "Then 7 is fair.", quoting_words([(1, "roof is unsound")]))
  (deal, lex)
}
