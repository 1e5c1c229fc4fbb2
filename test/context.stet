// Asks the built server for the page that has the most around its quotations. Each one is a letter
// from the middle of a single long word, so all of its source is searched and shown.
import exec
import web
import ./support/api { Draft, Message, Quotation, Quote }
import ./support/harness { name_of, participants, timed }

const quotes = 10
const page = 100

// Each of these characters takes two bytes in JSON.
fn longest_quote(source: Int) -> Quote {
  (before, after) = ("\"".repeat(5_000), "\"".repeat(4_999))
  Quote { number: source, author: name_of(0), words: "x", before, after }
}

fn send(author: web.Client, thread: Str, quoted: [Int]) -> Message {
  Quote { words, before, after, .. } = longest_quote(1)
  api.send(author, thread, Draft {
    to: :everyone,
    text: before + words + after,
    quotes: quoted.map(message => Quotation { message, words }),
  })
}

fn main() {
  var server = harness.start()
  clients = List.filled_by(participants, harness.sign_up)
  (author, reader) = (clients[0], clients[participants - 1])
  thread = harness.open_full_thread(author)
  for _ in 0..quotes { _ = send(author, thread, []) }

  sources = List.filled_by(quotes, i => i + 1)
  sent = timed("100 messages", () => List.filled_by(page, _ => send(author, thread, sources)))
  one = timed("message", () => api.message(reader, thread, quotes + 1))
  listed = timed("page of messages", () => api.messages(reader, thread, after: quotes)).messages

  expected = sources.map(longest_quote)
  if one.quotes != expected or sent.any(message => message.quotes != expected) or listed != sent {
    panic("a quotation doesn't have the words around it")
  }

  _ = exec.stop(server, :term, 10s)
}
