// Has the built server disclose the longest chain of the largest messages, to the most people. It
// then kills the server, to see that all of it was saved.
import exec
import json { Json }
import unix
import web
import ./support/api { Draft, Proposal, Quotation, Thread }
import ./support/harness { name_of, participants, timed }

const chain = 200
const page = 100

data People is Json { people: List<Text> }

// Each of these characters takes two bytes in JSON.
fn longest_text() -> Text { "\"".repeat(10_000) }

// Sends asides that each answer the 20 before them, and quote the 10 before them.
fn send_chain(author: web.Client, thread: Str) {
  for number in 1..=chain {
    earlier = List.filled_by(number - 1, i => i + 1)
    _ = api.send(author, thread, Draft {
      to: :people([name_of(0)]),
      text: longest_text(),
      answers: earlier.last_items(20),
      quotes: earlier.last_items(10).map(message => Quotation { message, words: longest_text() }),
    })
  }
}

fn disclose_chain(requester: web.Client, thread: Str) {
  proposal = Proposal { messages: [chain], to: :everyone }
  preview = timed("preview", () => api.preview(requester, thread, proposal))
  if preview.messages.sum(item => item.new_readers.size) != chain * (participants - 1) {
    panic("the preview isn't whole")
  }

  asked =
    timed("100 requests", () => List.filled_by(page, _ => api.ask(requester, thread, proposal)))
  listed = timed("list of disclosures", () => api.disclosures(requester, thread))
  if listed.disclosures.size != page { panic("a disclosure is lost") }

  _ = timed("disclosure", () => api.disclosure(requester, thread, asked[0]))
  timed("consent", () => api.consent(requester, thread, asked[0], approve: true))
  timed("release", () => api.release(requester, thread, asked[0]))
  timed("withdrawal", () => api.withdraw(requester, thread, asked[1]))
}

fn main() {
  var server = harness.start()
  clients = List.filled_by(participants, harness.sign_up)
  (author, reader) = (clients[0], clients[participants - 1])
  thread = harness.open_full_thread(author)
  timed("200 messages", () => send_chain(author, thread))
  if api.threads(reader) != [Thread { id: thread, message_count: 0 }] { panic("an aside shows") }

  disclose_chain(author, thread)
  _ = exec.stop(server, :kill, 0s)
  server = timed("restart", harness.start)

  last = timed("page of messages", () => api.messages(reader, thread, after: chain - page))
  if last.count != chain or last.messages.size != page { panic("a message is lost") }
  words = List.filled(10, longest_text())
  if last.messages.any(message => message.quotes.map(quote => quote.words) != words) {
    panic("a quotation is lost")
  }

  audience = reader.get_json<People>("/threads/{thread}/reply-audience?message=1&message={chain}")
  if audience.people.size != participants { panic("a reader is lost") }

  // On Windows, :term is a kill.
  stopped = exec.stop(server, :term, 10s)
  if stopped is not :exited(0) and Process.system() is not :windows {
    panic("the server didn't stop cleanly")
  }
}
