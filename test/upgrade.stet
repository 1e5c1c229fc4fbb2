// Starts the built server on data that earlier builds wrote. A scene can't, since it can't check a
// real password hash.
import exec
import io
import web
import ./support/api { Listed, Proposal, Quote }
import ./support/harness { client_for, start }

const before_excerpts = embed "before_excerpts/"
const before_context = embed "before_context/"
const before_taking_back = embed "before_taking_back/"

fn log_in(name: Str) -> web.Client { client_for("login", name, "{name} password") }

fn with_server_on<E>(files: [(Str, [u8])], check: fn() fails E) {
  io.make_folders("data")
  for (name, bytes) in files { io.save("data/{name}", bytes) }
  var server = start()
  check()
  _ = exec.stop(server, :term, 10s)
  io.remove_tree("data")
}

// The text of each message, and the words of each excerpt.
fn texts_of(listed: Listed) -> (List<Text>, List<Text>) {
  (listed.messages.map(item => item.text), listed.excerpts.map(excerpt => excerpt.words))
}

// In this data, Lex has advised Acme, and Ann has quoted three of his words in an aside. She has
// asked to show Sue that aside, and Lex has approved.
fn check_saved_disclosure() {
  (ann, sue) = (log_in("ann"), log_in("sue"))
  thread = api.threads(ann)[0].id
  id = api.disclosures(ann, thread).disclosures[0].id

  (advice, aside) = ("The roof is unsound. Walk away above 8.5.", "Then 7 is fair.")
  if texts_of(api.disclosure(ann, thread, id)) != ([advice, aside], []) {
    panic("the saved disclosure has another list")
  }

  preview = api.preview(ann, thread, Proposal { messages: [2], to: :people(["sue"]) })
  if texts_of(preview) != ([aside], ["roof is unsound"]) {
    panic("the saved messages don't get the new rules")
  }

  api.release(ann, thread, id)
  if api.messages(sue, thread).messages.map(message => message.text) != [advice, aside] {
    panic("the release isn't what was listed")
  }
}

// In this data, Sue has turned down an offer, and Ann has quoted three words of that.
fn check_saved_quotation() {
  sue = log_in("sue")
  thread = api.threads(sue)[0].id
  quote = Quote {
    number: 1,
    author: "sue",
    words: "accept 7 million",
    before: "read the survey with care and we cannot ",
    after: " unless you take on the whole cost of",
  }

  if api.message(sue, thread, 2).quotes != [quote] {
    panic("a saved quotation doesn't get the words around it")
  }
}

// In this data, Ann has asked twice to show Sue a message of Al's. He approved the first request,
// and then declined the second. "sue@globex.com" has signed up, and is in no thread.
fn check_saved_answers() {
  al = log_in("al")
  thread = api.threads(al)[0].id
  saved = api.disclosures(al, thread).disclosures
  if saved.map(it => it.consents["al"]) != ["declined", "approved"] {
    panic("the upgrade changed an answer")
  }

  api.consent(al, thread, saved[0].id, approve: false)
  now = api.disclosures(al, thread).disclosures
  if now.map(it => it.consents["al"]) != ["declined", "declined"] {
    panic("declining again doesn't take back a saved approval")
  }
}

fn check_saved_address() {
  sue = log_in("sue")
  thread = api.threads(sue)[0].id
  api.add(sue, thread, "sue@globex.com", "Globex")
  if api.threads(log_in("sue@globex.com")).map(it => it.id) != [thread] {
    panic("a saved member with an address isn't added")
  }
}

fn main() {
  with_server_on(before_excerpts, check_saved_disclosure)
  with_server_on(before_context, check_saved_quotation)
  with_server_on(before_taking_back, check_saved_answers)
  with_server_on(before_taking_back, check_saved_address)
}
