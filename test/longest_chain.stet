// Has the built server disclose the longest chain of the largest messages, to the most people. It
// then kills the server, to see that all of it was saved.
import exec
import json { Json }
import unix
import web
import ./support/harness { Draft, Made, Proposal, Quotation, name_of, participants, timed }

const chain = 200
const page = 100

data Thread is Json { message_count: Int }
data Threads is Json { threads: List<Thread> }

data Quote { words: Text }
data Message is Json { number: Int, text: Text, quotes: List<Quote> }
data Messages is Json { messages: List<Message>, count: Int }
data People is Json { people: List<Text> }

data Item { new_readers: List<Text> }
data Items is Json { messages: List<Item> }
data Disclosures is Json { disclosures: List<Made> }

// Each of these characters takes two bytes in JSON.
fn longest_text() -> Text { "\"".repeat(10_000) }

// Sends asides that each answer the 20 before them, and quote the 10 before them.
fn send_chain(author: web.Client, id: Str) {
  for number in 1..=chain {
    earlier = List.filled_by(number - 1, i => i + 1)
    draft = Draft {
      to: :people([name_of(0)]),
      text: longest_text(),
      answers: earlier.last_items(20),
      quotes: earlier.last_items(10).map(message => Quotation { message, words: longest_text() }),
    }

    _ = author.post_json<Message>("/threads/{id}/messages", json.encode(draft))
  }
}

fn disclose_chain(requester: web.Client, id: Str) {
  proposal = Proposal { messages: [chain], to: :everyone }
  preview = timed(
    "preview",
    () => requester.post_json<Items>("/threads/{id}/disclosure-preview", json.encode(proposal)),
  )
  if preview.messages.sum(item => item.new_readers.size) != chain * (participants - 1) {
    panic("the preview isn't whole")
  }

  asked = timed("100 requests", () => List.filled_by(page, _ => {
    requester.post_json<Made>("/threads/{id}/disclosures", json.encode(proposal)).id
  }))

  listed = timed(
    "list of disclosures",
    () => requester.get_json<Disclosures>("/threads/{id}/disclosures?limit={page}"),
  )
  if listed.disclosures.size != page { panic("a disclosure is lost") }

  _ = timed("disclosure", () => requester.get_json<Items>("/threads/{id}/disclosures/{asked[0]}"))
  approval = web.Request { method: "PUT", body: :json(`{"approve":true}`) }
  _ = timed(
    "consent",
    () => requester.request("/threads/{id}/disclosures/{asked[0]}/consent", approval),
  )
  post = web.Request { method: "POST" }
  _ = timed(
    "release",
    () => requester.request("/threads/{id}/disclosures/{asked[0]}/release", post),
  )
  _ = timed(
    "withdrawal",
    () => requester.request("/threads/{id}/disclosures/{asked[1]}/withdraw", post),
  )
}

fn main() {
  var server = harness.start()
  clients = List.filled_by(participants, harness.sign_up)
  (author, reader) = (clients[0], clients[participants - 1])
  id = harness.open_full_thread(author)
  timed("200 messages", () => send_chain(author, id))
  if reader.get_json<Threads>("/threads").threads != [Thread { message_count: 0 }] {
    panic("an aside shows")
  }

  disclose_chain(author, id)
  _ = exec.stop(server, :kill, 0s)
  server = timed("restart", harness.start)

  large = web.Request { max_body: 32 << 20 }
  reply = timed(
    "page of messages",
    () => reader.request("/threads/{id}/messages?after={chain - page}&limit={page}", large),
  )
  last = json.decode<Messages>(reply.body)
  if last.count != chain or last.messages.size != page { panic("a message is lost") }
  if not last.messages.all(
    message => message.quotes == List.filled(10, Quote { words: longest_text() })
  ) {
    panic("a quotation is lost")
  }

  audience = reader.get_json<People>("/threads/{id}/reply-audience?message=1&message={chain}")
  if audience.people.size != participants { panic("a reader is lost") }

  // On Windows, :term is a kill.
  stopped = exec.stop(server, :term, 10s)
  if stopped is not :exited(0) and Process.system() is not :windows {
    panic("the server didn't stop cleanly")
  }
}
