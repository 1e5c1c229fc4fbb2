// Has the built server take back a whole quota of approvals when one is declined. Each request
// lists 180 of the longest excerpts, so that's over the default limits on one change's size and
// time.
import exec
import json { Json }
import web
import ./support/harness { Draft, Made, Proposal, Quotation, name_of, timed }

const messages = 18
const quotes = 10

// Each message and excerpt lists two names, and one account may list a million.
const requests = 1_000_000 / (2 * messages * (1 + quotes))

data Newcomer is Json { name: Text, company: Text }
data Answer is Json { approve: Bool }
data Summary { consents: Map<Text, Text> }
data Page is Json { disclosures: List<Summary>, next: Text? }

fn note(text: Str, quoted: [Quotation] = []) -> Text {
  json.encode(Draft { to: :people([name_of(0), name_of(1)]), text, answers: [], quotes: quoted })
}

fn answer(author: web.Client, disclosure: Str, thread: Str, approve: Bool) {
  request = web.Request { method: "PUT", body: :json(json.encode(Answer { approve })) }
  _ = author.request("/threads/{thread}/disclosures/{disclosure}/consent", request)
}

fn count_declined(author: web.Client, thread: Str) -> Int {
  var count = 0, cursor = ""
  loop {
    page = author.get_json<Page>("/threads/{thread}/disclosures?limit=100&cursor={cursor}")
    count += page.disclosures.count(it => it.consents.values() == ["declined"])
    cursor = page.next else return count
  }
}

fn main() {
  var server = harness.start()
  clients = List.filled_by(3, harness.sign_up)
  (requester, author) = (clients[0], clients[1])
  thread = requester.post_json<Made>("/threads", `{"title":"Sale","company":"Acme"}`).id
  for person in 1..3 {
    newcomer = Newcomer { name: name_of(person), company: "Acme" }
    _ = requester.post_json<Made>("/threads/{thread}/participants", json.encode(newcomer))
  }

  source = "x".repeat(10_000)
  _ = author.post_json<json.RawJson>("/threads/{thread}/messages", note(source))
  for i in 0..messages {
    quoted =
      List.filled_by(quotes, j => Quotation { message: 1, words: source[1 + i * quotes + j..] })
    _ = requester.post_json<json.RawJson>("/threads/{thread}/messages", note("See this.", quoted))
  }

  proposal = json.encode(Proposal { messages: List.filled_by(messages, i => i + 2), to: :everyone })
  asked = timed("requests and approvals", () => List.filled_by(requests, _ => {
    id = requester.post_json<Made>("/threads/{thread}/disclosures", proposal).id
    answer(author, id, thread, true)
    id
  }))

  timed("declining", () => answer(author, asked[0], thread, false))
  if count_declined(author, thread) != requests { panic("an approval isn't taken back") }
  _ = exec.stop(server, :term, 10s)
}
