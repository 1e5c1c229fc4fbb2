// Starts the built server on data from the last build that had no excerpts. A scene can't, since it
// can't check a real password hash.
//
// In that data, Lex has advised Acme, and Ann has quoted three of his words in an aside. She has
// asked to show Sue that aside, and Lex has approved.
import exec
import io
import json { Json }
import web
import ./run { client_for, start }

const old_data = embed "before_excerpts/"

data Made { id: Text }
data Threads is Json { threads: List<Made> }
data Disclosures is Json { disclosures: List<Made> }
data Message { text: Text }
data Messages is Json { messages: List<Message> }
data Excerpt { words: Text }
data Listed is Json { messages: List<Message>, excerpts: List<Excerpt> }

fn log_in(name: Str) -> web.Client { client_for("login", name, "{name} password") }

fn main() {
  io.make_folders("data")
  for (name, bytes) in old_data { io.save("data/{name}", bytes) }
  var server = start()
  (ann, sue) = (log_in("ann"), log_in("sue"))
  thread = ann.get_json<Threads>("/threads").threads[0].id
  id = ann.get_json<Disclosures>("/threads/{thread}/disclosures").disclosures[0].id

  advice = Message { text: "The roof is unsound. Walk away above 8.5." }
  aside = Message { text: "Then 7 is fair." }
  saved = ann.get_json<Listed>("/threads/{thread}/disclosures/{id}")
  if saved != (Listed { messages: [advice, aside], excerpts: [] }) {
    panic("the saved disclosure has another list")
  }

  proposal = `{"messages":[2],"to":{"people":["sue"]}}`
  preview = ann.post_json<Listed>("/threads/{thread}/disclosure-preview", proposal)
  if preview != (Listed { messages: [aside], excerpts: [Excerpt { words: "roof is unsound" }] }) {
    panic("the saved messages don't get the new rules")
  }

  _ = ann.request("/threads/{thread}/disclosures/{id}/release", web.Request { method: "POST" })
  if sue.get_json<Messages>("/threads/{thread}/messages").messages != [advice, aside] {
    panic("the release isn't what was listed")
  }

  _ = exec.stop(server, :term, 10s)
}
