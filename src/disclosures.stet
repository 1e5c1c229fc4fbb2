// Requests to disclose messages, and their authors' consents. The table is private, so other
// modules get only the part of a disclosure that a Viewer may know of.
import error
import server/saved_state { Tx }
import server/store
import ./disclosure_plan { Item }
import ./threads { Viewer }

const max_requested = 10_000

pub type Consent = waiting | approved | declined

// `consents` has an entry for each author of an item.
pub data Disclosure {
  requested_by: Text,
  requested_at: Moment,
  items: List<Item>,
  consents: Map<Text, Consent>,
}

// Both of the tuples begin with a thread's id and a name.
data DisclosureIndexes {
  requester: store.Index<Text>,
  involved: store.Index<(Text, Text, Moment)>,
  awaited: store.Index<(Text, Text)>,
}

DisclosureIndexes is store.Indexes<(Text, Text), Disclosure> {
  fn add_keys(edit self, key: (Text, Text), disclosure: Disclosure) {
    thread_id = key.0
    @requester.add(disclosure.requested_by)
    @involved.add((thread_id, disclosure.requested_by, disclosure.requested_at))
    for author, consent in disclosure.consents {
      if author == disclosure.requested_by { continue }
      @involved.add((thread_id, author, disclosure.requested_at))
      if consent is :waiting { @awaited.add((thread_id, author)) }
    }
  }
}

// The key is a thread's id and the disclosure's.
pub type Disclosures {
  rows: store.Table<(Text, Text), Disclosure, store.InMemory, DisclosureIndexes> = store.Table(),
}

pub Disclosures is store.Tables

pub fn Disclosures.new() -> Disclosures { Disclosures {} }

// ## Reading

// The requester knows all of a disclosure. An author knows only about their own messages, since
// the others may be asides that quote them. Nobody else knows of it, not even its recipients.
fn Disclosure.known_to(self, name: Str) -> Disclosure? {
  if name == @requested_by { return self }
  consent = try @consents.get(name)
  Disclosure {
    ..self,
    items: @items.filter(item => item.author == name),
    consents: Map.of_pairs([(name, consent)]),
  }
}

pub fn Disclosures.find(self, viewer: Viewer, id: Str) -> Disclosure? {
  (try @rows.get((viewer.thread_id, id))).known_to(viewer.name)
}

// One page of the disclosures that the viewer knows of, newest first.
pub fn Disclosures.page<T: Owned>(
  self,
  viewer: Viewer,
  cursor: Str,
  limit: Int,
  to_item: fn(Str, Disclosure) -> T,
) -> store.Page<T> {
  involved = @rows.all_by(it => it.involved).under((viewer.thread_id, viewer.name)).reversed()
  involved.page(cursor, limit, ((_, id), row) => to_item(id, try row.known_to(viewer.name)))
}

// How many are waiting for the viewer's consent.
pub fn Disclosures.awaiting(self, viewer: Viewer) -> Int {
  @rows.count_by(it => it.awaited, (viewer.thread_id, viewer.name))
}

// ## Writing

// Asks each author for their consent. To ask is to give your own.
pub fn Disclosures.request(edit self, requester: Viewer, id: Str, items: [Item], now: Moment) {
  if items.is_empty() {
    fail error.conflict("They can already read all of that.", code: "nothing_to_disclose")
  }

  var consents = Map<Text, Consent>()
  for item in items {
    consents[item.author] = if item.author == requester.name { :approved } else { :waiting }
  }

  disclosure = Disclosure { requested_by: requester.name, requested_at: now, items, consents }
  @rows.insert((requester.thread_id, id), disclosure)
}

// Records an author's answer about all of their messages in a disclosure. They may change it.
pub fn Disclosures.answer(edit self, author: Viewer, id: Str, approves: Bool) {
  var disclosure = @whole(author, id)
  if not disclosure.consents.has(author.name) {
    fail error.forbidden("None of those messages is yours.", code: "not_an_author")
  }

  disclosure.consents[author.name] = if approves { :approved } else { :declined }
  @rows.put((author.thread_id, id), disclosure)
}

// A disclosure that the viewer doesn't know of gets 404, as if it didn't exist.
fn Disclosures.whole(self, viewer: Viewer, id: Str) -> Disclosure {
  disclosure = error.found(@rows.get((viewer.thread_id, id)))
  if disclosure.known_to(viewer.name) is none { fail error.not_found() }
  disclosure
}

// ## Rules

// The part of `State.rules` that's about this table. `is_caller` says whether a name in a thread is
// that of the person who is making the change.
pub fn Disclosures.guard_rules(
  self,
  before: Disclosures,
  edit tx: Tx,
  is_caller: fn(Str, Str) -> Bool,
) {
  Disclosures { rows } = self

  is_fixed = rows.all_changes(before.rows, ((thread_id, _), was, now) => match (was, now) {
    (none, some(new)) => is_caller(thread_id, new.requested_by)
    (some(earlier), some(later)) =>
      earlier.requested_by == later.requested_by and earlier.items == later.items
    (_, none) => false
  })

  tx.guard_rule("a disclosure stays as its requester made it", is_fixed)

  by_author = rows.all_changes(before.rows, ((thread_id, _), was, now) => {
    now is some(disclosure) and disclosure.consents.all((author, consent) => {
      consent == (was?.consents.get(author) else :waiting) or is_caller(thread_id, author)
    })
  })

  tx.guard_rule("only an author can give or take back their consent", by_author)

  within_quota = rows.all_new_values(
    before.rows,
    row => row.requested_by,
    name => { rows.count_by(it => it.requester, name) <= max_requested },
  )
  tx.guard_rule(
    "a member requests a limited number of disclosures",
    within_quota,
    message: "You have requested too many disclosures.",
  )
}
