// Has the built server take back a whole quota of approvals when one is declined. Each request
// lists 180 of the longest excerpts, so that's over the default limits on one change's size and
// time.
import exec
import web
import ./support/api { Draft, Proposal, Quotation }
import ./support/harness { name_of, timed }

const messages = 18
const quotes = 10

// Each message and excerpt lists two names, and one account may list a million.
const requests = 1_000_000 / (2 * messages * (1 + quotes))

fn note(text: Str, quoted: [Quotation] = []) -> Draft {
  Draft { to: :people([name_of(0), name_of(1)]), text, quotes: quoted }
}

fn count_declined(author: web.Client, thread: Str) -> Int {
  var count = 0, cursor = ""
  loop {
    page = api.disclosures(author, thread, cursor)
    count += page.disclosures.count(it => it.consents.values() == ["declined"])
    cursor = page.next else return count
  }
}

fn main() {
  var server = harness.start()
  clients = List.filled_by(3, harness.sign_up)
  (requester, author) = (clients[0], clients[1])
  thread = api.open_thread(requester, "Sale", "Acme")
  for person in 1..3 { api.add(requester, thread, name_of(person), "Acme") }

  source = "x".repeat(10_000)
  _ = api.send(author, thread, note(source))
  for i in 0..messages {
    quoted =
      List.filled_by(quotes, j => Quotation { message: 1, words: source[1 + i * quotes + j..] })
    _ = api.send(requester, thread, note("See this.", quoted))
  }

  proposal = Proposal { messages: List.filled_by(messages, i => i + 2), to: :everyone }
  asked = timed("requests and approvals", () => List.filled_by(requests, _ => {
    id = api.ask(requester, thread, proposal)
    api.consent(author, thread, id, approve: true)
    id
  }))

  timed("declining", () => api.consent(author, thread, asked[0], approve: false))
  if count_declined(author, thread) != requests { panic("an approval isn't taken back") }
  _ = exec.stop(server, :term, 10s)
}
