// Starts the built server on data that earlier builds wrote. A scene can't, since it can't check a
// real password hash.
import exec
import io
import json { Json }
import web
import ./support/harness { client_for, start }

const before_excerpts = embed "before_excerpts/"
const before_context = embed "before_context/"
const before_taking_back = embed "before_taking_back/"

data Made is Json { id: Text }
data Threads is Json { threads: List<Made> }
data Summary { id: Text, consents: Map<Text, Text> }
data Disclosures is Json { disclosures: List<Summary> }
data Message { text: Text }
data Messages is Json { messages: List<Message> }
data Excerpt { words: Text }
data Listed is Json { messages: List<Message>, excerpts: List<Excerpt> }
data Quote { number: Int, author: Text, words: Text, before: Text, after: Text }
data Quoting is Json { quotes: List<Quote> }

fn log_in(name: Str) -> web.Client { client_for("login", name, "{name} password") }

fn with_server_on<E>(files: [(Str, [u8])], check: fn() fails E) {
  io.make_folders("data")
  for (name, bytes) in files { io.save("data/{name}", bytes) }
  var server = start()
  check()
  _ = exec.stop(server, :term, 10s)
  io.remove_tree("data")
}

// In this data, Lex has advised Acme, and Ann has quoted three of his words in an aside. She has
// asked to show Sue that aside, and Lex has approved.
fn check_saved_disclosure() {
  (ann, sue) = (log_in("ann"), log_in("sue"))
  thread = ann.get_json<Threads>("/threads").threads[0].id
  id = ann.get_json<Disclosures>("/threads/{thread}/disclosures").disclosures[0].id

  advice = Message { text: "The roof is unsound. Walk away above 8.5." }
  aside = Message { text: "Then 7 is fair." }
  saved = ann.get_json<Listed>("/threads/{thread}/disclosures/{id}")
  if saved != (Listed { messages: [advice, aside], excerpts: [] }) {
    panic("the saved disclosure has another list")
  }

  proposal = `{"messages":[2],"to":{"people":["sue"]}}`
  preview = ann.post_json<Listed>("/threads/{thread}/disclosure-preview", proposal)
  if preview != (Listed { messages: [aside], excerpts: [Excerpt { words: "roof is unsound" }] }) {
    panic("the saved messages don't get the new rules")
  }

  _ = ann.request("/threads/{thread}/disclosures/{id}/release", web.Request { method: "POST" })
  if sue.get_json<Messages>("/threads/{thread}/messages").messages != [advice, aside] {
    panic("the release isn't what was listed")
  }
}

// In this data, Sue has turned down an offer, and Ann has quoted three words of that.
fn check_saved_quotation() {
  sue = log_in("sue")
  thread = sue.get_json<Threads>("/threads").threads[0].id
  quote = Quote {
    number: 1,
    author: "sue",
    words: "accept 7 million",
    before: "read the survey with care and we cannot ",
    after: " unless you take on the whole cost of",
  }

  if sue.get_json<Quoting>("/threads/{thread}/messages/2").quotes != [quote] {
    panic("a saved quotation doesn't get the words around it")
  }
}

// In this data, Ann has asked twice to show Sue a message of Al's. He approved the first request,
// and then declined the second. "sue@globex.com" has signed up, and is in no thread.
fn check_saved_answers() {
  al = log_in("al")
  thread = al.get_json<Threads>("/threads").threads[0].id
  saved = al.get_json<Disclosures>("/threads/{thread}/disclosures").disclosures
  if saved.map(it => it.consents["al"]) != ["declined", "approved"] {
    panic("the upgrade changed an answer")
  }

  decline = web.Request { method: "PUT", body: :json(`{"approve":false}`) }
  _ = al.request("/threads/{thread}/disclosures/{saved[0].id}/consent", decline)
  now = al.get_json<Disclosures>("/threads/{thread}/disclosures").disclosures
  if now.map(it => it.consents["al"]) != ["declined", "declined"] {
    panic("declining again doesn't take back a saved approval")
  }
}

fn check_saved_address() {
  sue = log_in("sue")
  thread = sue.get_json<Threads>("/threads").threads[0].id
  newcomer = `{"name":"sue@globex.com","company":"Globex"}`
  _ = sue.post_json<Made>("/threads/{thread}/participants", newcomer)
  if log_in("sue@globex.com").get_json<Threads>("/threads").threads != [Made { id: thread }] {
    panic("a saved member with an address isn't added")
  }
}

fn main() {
  with_server_on(before_excerpts, check_saved_disclosure)
  with_server_on(before_context, check_saved_quotation)
  with_server_on(before_taking_back, check_saved_answers)
  with_server_on(before_taking_back, check_saved_address)
}
