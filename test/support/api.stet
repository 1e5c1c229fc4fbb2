// The server's routes, as the scripts call them. These types are written out here, and not imported
// from src/, so that a change to the JSON is noticed. `thread` and `id` are ids, and not paths.
import json { Json }
import web

// ## What's sent

data NewThread is Json { title: Text, company: Text }
data Newcomer is Json { name: Text, company: Text }
data Answer is Json { approve: Bool }

pub type Audience = everyone | people(List<Text>)
pub data Quotation { message: Int, words: Text }
pub data Draft { to: Audience, text: Text, answers: List<Int> = [], quotes: List<Quotation> = [] }
pub Draft is Json
pub data Proposal is Json { messages: List<Int>, to: Audience }

// ## What comes back

data Made is Json { id: Text }

pub data Thread { id: Text, message_count: Int }
data Threads is Json { threads: List<Thread> }

pub data Quote { number: Int?, author: Text, words: Text, before: Text, after: Text }
pub data Message is Json { number: Int, text: Text, quotes: List<Quote> }
pub data Messages is Json { messages: List<Message>, count: Int }

pub data Item { text: Text, new_readers: List<Text> }
pub data Excerpt { number: Int?, words: Text, new_readers: List<Text> }
pub data Listed is Json { messages: List<Item>, excerpts: List<Excerpt> }

pub data Summary { id: Text, consents: Map<Text, Text> }
pub data Disclosures is Json { disclosures: List<Summary>, next: Text? }

// The largest reply is an author's view of a disclosure, at about 50 MB.
fn get_large<T: Json + Owned>(client: web.Client, path: Url) -> T {
  json.decode<T>(client.request(path, web.Request { max_body: 64 << 20 }).body)
}

// ## Threads and messages

// Returns its id.
pub fn open_thread(opener: web.Client, title: Str, company: Str) -> Text {
  opener.post_json<Made>("/threads", json.encode(NewThread { title, company })).id
}

pub fn add(adder: web.Client, thread: Str, name: Str, company: Str) {
  newcomer = Newcomer { name, company }
  _ = adder.post_json<Made>("/threads/{thread}/participants", json.encode(newcomer))
}

pub fn threads(member: web.Client) -> List<Thread> { member.get_json<Threads>("/threads").threads }

pub fn send(author: web.Client, thread: Str, draft: Draft) -> Message {
  author.post_json<Message>("/threads/{thread}/messages", json.encode(draft))
}

pub fn message(reader: web.Client, thread: Str, number: Int) -> Message {
  reader.get_json<Message>("/threads/{thread}/messages/{number}")
}

// The largest page after that number.
pub fn messages(reader: web.Client, thread: Str, after: Int = 0) -> Messages {
  get_large<Messages>(reader, "/threads/{thread}/messages?after={after}&limit=100")
}

// ## Disclosures

pub fn preview(requester: web.Client, thread: Str, proposal: Proposal) -> Listed {
  requester.post_json<Listed>("/threads/{thread}/disclosure-preview", json.encode(proposal))
}

// Returns its id.
pub fn ask(requester: web.Client, thread: Str, proposal: Proposal) -> Text {
  requester.post_json<Made>("/threads/{thread}/disclosures", json.encode(proposal)).id
}

pub fn disclosure(viewer: web.Client, thread: Str, id: Str) -> Listed {
  get_large<Listed>(viewer, "/threads/{thread}/disclosures/{id}")
}

// The largest page from that cursor.
pub fn disclosures(viewer: web.Client, thread: Str, cursor: Str = "") -> Disclosures {
  viewer.get_json<Disclosures>("/threads/{thread}/disclosures?limit=100&cursor={cursor}")
}

pub fn consent(author: web.Client, thread: Str, id: Str, approve: Bool) {
  request = web.Request { method: "PUT", body: :json(json.encode(Answer { approve })) }
  _ = author.request("/threads/{thread}/disclosures/{id}/consent", request)
}

pub fn release(requester: web.Client, thread: Str, id: Str) {
  _ = requester.request("/threads/{thread}/disclosures/{id}/release", web.Request {
    method: "POST",
  })
}

pub fn withdraw(requester: web.Client, thread: Str, id: Str) {
  _ = requester.request("/threads/{thread}/disclosures/{id}/withdraw", web.Request {
    method: "POST",
  })
}
