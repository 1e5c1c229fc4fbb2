// Runs the largest disclosure of excerpts through the built server. Its 199 messages each quote ten
// others that the requester can't read. The words are all the same, so she's shown one excerpt, and
// their author 1,990.
import exec
import json { Json }
import web
import ./support/harness { Draft, Made, Proposal, Quotation, name_of, participants, timed }

const messages = 199
const quotes = 10

data Sent is Json { number: Int }
data Excerpt { number: Int?, words: Text, new_readers: List<Text> }
data Listed is Json { excerpts: List<Excerpt> }
data Disclosures is Json { disclosures: List<Made> }
data Message { quotes: List<Quote> }
data Quote { number: Int?, words: Text }
data Messages is Json { messages: List<Message>, count: Int }

// Each of these characters takes two bytes in JSON.
fn longest_excerpt() -> Text { "\"".repeat(9_999) }

fn send_note(author: web.Client, id: Str, quoted: [Int]) -> Int {
  draft = Draft {
    to: :people([name_of(0)]),
    text: longest_excerpt() + ".",
    answers: [],
    quotes: quoted.map(message => Quotation { message, words: longest_excerpt() }),
  }

  author.post_json<Sent>("/threads/{id}/messages", json.encode(draft)).number
}

fn release(requester: web.Client, id: Str, disclosure: Str) {
  _ = requester.request("/threads/{id}/disclosures/{disclosure}/release", web.Request {
    method: "POST",
  })
}

// Each message reaches the requester in a disclosure of its own.
fn send_to_requester(author: web.Client, id: Str) {
  number = send_note(author, id, List.filled_by(quotes, _ => send_note(author, id, [])))
  proposal = Proposal { messages: [number], to: :people([name_of(1)]) }
  release(author, id, author.post_json<Made>("/threads/{id}/disclosures", json.encode(proposal)).id)
}

fn main() {
  var server = harness.start()
  clients = List.filled_by(participants, harness.sign_up)
  (author, requester, reader) = (clients[0], clients[1], clients[participants - 1])
  id = harness.open_full_thread(author)
  timed("2,189 messages", () => for _ in 0..messages { send_to_requester(author, id) })

  proposal = json.encode(Proposal { messages: List.filled_by(messages, i => i + 1), to: :everyone })
  others = List.filled_by(participants - 2, i => name_of(i + 2))
  preview = timed(
    "preview",
    () => requester.post_json<Listed>("/threads/{id}/disclosure-preview", proposal),
  )
  if preview.excerpts != [Excerpt { number: none, words: longest_excerpt(), new_readers: others }] {
    panic("the preview tells the sources apart")
  }

  asked =
    timed("request", () => requester.post_json<Made>("/threads/{id}/disclosures", proposal).id)
  large = web.Request { max_body: 64 << 20 }
  reply = timed("author's view", () => author.request("/threads/{id}/disclosures/{asked}", large))
  theirs = json.decode<Listed>(reply.body).excerpts
  if theirs.size != messages * quotes or theirs.any(excerpt => excerpt.new_readers != others) {
    panic("the author isn't shown every excerpt")
  }

  _ = timed(
    "list of disclosures",
    () => author.get_json<Disclosures>("/threads/{id}/disclosures?limit=100"),
  )
  approval = web.Request { method: "PUT", body: :json(`{"approve":true}`) }
  _ = timed("consent", () => author.request("/threads/{id}/disclosures/{asked}/consent", approval))
  timed("release", () => release(requester, id, asked))

  page = timed("page of messages", () => reader.request("/threads/{id}/messages?limit=100", large))
  first = json.decode<Messages>(page.body)
  shown = List.filled(quotes, Quote { number: none, words: longest_excerpt() })
  if first.count != messages or first.messages != List.filled(100, Message { quotes: shown }) {
    panic("the release isn't what was listed")
  }

  _ = exec.stop(server, :term, 10s)
}
