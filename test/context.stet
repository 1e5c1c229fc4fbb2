// Asks the built server for the page that has the most around its quotations. Each one is a letter
// from the middle of a single long word, so all of its source is searched and shown.
import exec
import json { Json }
import web
import ./support/harness { Draft, Quotation, participants, timed }

const quotes = 10
const page = 100

data Quote { words: Text, before: Text, after: Text }
data Message is Json { quotes: List<Quote> }
data Messages is Json { messages: List<Message> }

// Each of these characters takes two bytes in JSON.
fn longest_quote() -> Quote {
  Quote { words: "x", before: "\"".repeat(5_000), after: "\"".repeat(4_999) }
}

fn send(author: web.Client, id: Str, quoted: [Int]) -> Message {
  Quote { words, before, after } = longest_quote()
  draft = Draft {
    to: :everyone,
    text: before + words + after,
    answers: [],
    quotes: quoted.map(message => Quotation { message, words }),
  }

  author.post_json<Message>("/threads/{id}/messages", json.encode(draft))
}

fn main() {
  var server = harness.start()
  clients = List.filled_by(participants, harness.sign_up)
  (author, reader) = (clients[0], clients[participants - 1])
  id = harness.open_full_thread(author)
  for _ in 0..quotes { _ = send(author, id, []) }

  sources = List.filled_by(quotes, i => i + 1)
  sent = timed("100 messages", () => List.filled_by(page, _ => send(author, id, sources)))
  one = timed("message", () => reader.get_json<Message>("/threads/{id}/messages/{quotes + 1}"))
  large = web.Request { max_body: 32 << 20 }
  reply = timed(
    "page of messages",
    () => reader.request("/threads/{id}/messages?after={quotes}&limit={page}", large),
  )

  expected = Message { quotes: List.filled(quotes, longest_quote()) }
  listed = json.decode<Messages>(reply.body).messages
  if one != expected or sent != List.filled(page, expected) or listed != sent {
    panic("a quotation doesn't have the words around it")
  }

  _ = exec.stop(server, :term, 10s)
}
