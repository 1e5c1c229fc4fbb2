// Runs the largest disclosure of excerpts through the built server. Its 199 messages each quote ten
// others that the requester can't read. The words are all the same, so she's shown one excerpt, and
// their author 1,990.
import exec
import web
import ./support/api { Draft, Excerpt, Proposal, Quotation, Quote }
import ./support/harness { name_of, participants, timed }

const messages = 199
const quotes = 10

// Each of these characters takes two bytes in JSON.
fn longest_excerpt() -> Text { "\"".repeat(9_999) }

fn send_note(author: web.Client, thread: Str, quoted: [Int]) -> Int {
  draft = Draft {
    to: :people([name_of(0)]),
    text: longest_excerpt() + ".",
    quotes: quoted.map(message => Quotation { message, words: longest_excerpt() }),
  }

  api.send(author, thread, draft).number
}

// Each message reaches the requester in a disclosure of its own.
fn send_to_requester(author: web.Client, thread: Str) {
  number = send_note(author, thread, List.filled_by(quotes, _ => send_note(author, thread, [])))
  proposal = Proposal { messages: [number], to: :people([name_of(1)]) }
  api.release(author, thread, api.ask(author, thread, proposal))
}

fn main() {
  var server = harness.start()
  clients = List.filled_by(participants, harness.sign_up)
  (author, requester, reader) = (clients[0], clients[1], clients[participants - 1])
  thread = harness.open_full_thread(author)
  timed("2,189 messages", () => for _ in 0..messages { send_to_requester(author, thread) })

  proposal = Proposal { messages: List.filled_by(messages, i => i + 1), to: :everyone }
  others = List.filled_by(participants - 2, i => name_of(i + 2))
  preview = timed("preview", () => api.preview(requester, thread, proposal))
  if preview.excerpts != [Excerpt { number: none, words: longest_excerpt(), new_readers: others }] {
    panic("the preview tells the sources apart")
  }

  asked = timed("request", () => api.ask(requester, thread, proposal))
  theirs = timed("author's view", () => api.disclosure(author, thread, asked)).excerpts
  if theirs.size != messages * quotes or theirs.any(excerpt => excerpt.new_readers != others) {
    panic("the author isn't shown every excerpt")
  }

  _ = timed("list of disclosures", () => api.disclosures(author, thread))
  timed("consent", () => api.consent(author, thread, asked, approve: true))
  timed("release", () => api.release(requester, thread, asked))

  first = timed("page of messages", () => api.messages(reader, thread))
  quote = Quote {
    number: none,
    author: name_of(0),
    words: longest_excerpt(),
    before: "",
    after: "",
  }

  shown = List.filled(100, List.filled(quotes, quote))
  if first.count != messages or first.messages.map(message => message.quotes) != shown {
    panic("the release isn't what was listed")
  }

  _ = exec.stop(server, :term, 10s)
}
