// Requests to disclose messages, and their authors' consents. The table is private, so other
// modules get only the part of a disclosure that a Viewer may know of.
part disclosure_guards

import error
import server/saved_state { Tx }
import server/store
import ./declines { Decline }
import ./disclosure_plan { Plan }
import ./disclosure_record { Consent, Disclosure, Status }
import ./listed_messages { Item, lists }
import ./threads { Viewer }
import ./transcript { MessageId, Transcript }

// `names_listed` adds up the authors and new readers in each requester's disclosures. Each tuple
// begins with a thread's id. `granted` goes on with a message, the author who approved, and a
// person that it was released to.
data DisclosureIndexes {
  requester: store.Index<Text>,
  names_listed: store.Index<Text>,
  involved: store.Index<(Text, Text, Moment)>,
  awaited: store.Index<(Text, Text)>,
  granted: store.Index<(Text, MessageId, Text, Text)>,
}

DisclosureIndexes is store.Indexes<(Text, Text), Disclosure> {
  fn add_keys(edit self, key: (Text, Text), disclosure: Disclosure) {
    claim every thread: Text, name: Text {
      @awaited.has((thread, name))
        == ((old @awaited).has((thread, name)) or (thread == key.0 and disclosure.awaits(name)))
    }

    claim every thread: Text, name: Text, at: Moment {
      @involved.has((thread, name, at))
        == ((old @involved).has((thread, name, at))
          or (thread == key.0 and at == disclosure.requested_at and disclosure.involves(name)))
    }

    claim every name: Text {
      @requester.has(name) == ((old @requester).has(name) or name == disclosure.requested_by)
    }

    thread_id = key.0
    @requester.add(disclosure.requested_by)
    names = disclosure.items.sum(item => 1 + item.new_readers.size)
      + disclosure.excerpts.sum(excerpt => 1 + excerpt.new_readers.size)
    @names_listed.add_amount(disclosure.requested_by, names)
    @involved.add((thread_id, disclosure.requested_by, disclosure.requested_at))
    for author, consent in disclosure.consents {
      invariant every thread: Text, name: Text {
        @awaited.has((thread, name))
          == ((old @awaited).has((thread, name))
            or (thread == key.0 and disclosure.awaits(name) and not _rest.has(name)))
      }

      invariant every thread: Text, name: Text, at: Moment {
        @involved.has((thread, name, at))
          == ((old @involved).has((thread, name, at))
            or (thread == key.0
              and at == disclosure.requested_at
              and disclosure.involves(name)
              and (name == disclosure.requested_by or not _rest.has(name))))
      }

      if author == disclosure.requested_by { continue }
      @involved.add((thread_id, author, disclosure.requested_at))
      if consent is :waiting and disclosure.status is :open { @awaited.add((thread_id, author)) }
    }

    if disclosure.status is not :released { return }
    for item in disclosure.items {
      if disclosure.consents.get(item.author) != :approved { continue }
      for name in item.new_readers { @granted.add((thread_id, item.message, item.author, name)) }
    }
  }
}

// The key is a thread's id and the disclosure's.
pub type Disclosures {
  rows: store.Table<(Text, Text), Disclosure, store.InMemory, DisclosureIndexes> = store.Table(),
}

pub Disclosures is store.Tables

pub fn Disclosures.new() -> Disclosures { Disclosures {} }

// ## Reading

pub spec fn Disclosures.stored(self, thread_id: Str, id: Str) -> Disclosure? {
  @rows.row((thread_id, id))
}

pub fn Disclosures.find(self, viewer: Viewer, id: Str) -> Disclosure? {
  (try @rows.get((viewer.thread_id, id))).known_to(viewer.name)
}

// Whether that's the part of some thread's disclosure that this person may know of.
pub spec fn Disclosures.has_part(self, name: Str, id: Str, part: Disclosure) -> Bool {
  any thread_id: Text {
    @stored(thread_id, id) is some(row) and identical(row.known_to(name), some(part))
  }
}

// One page of the disclosures that the viewer knows of, newest first.
pub fn Disclosures.page<T: Owned>(
  self,
  viewer: Viewer,
  cursor: Str,
  limit: Int,
  to_item: fn(Str, Disclosure) -> T,
) -> store.Page<T> {
  involved = @rows.all_by(it => it.involved).under((viewer.thread_id, viewer.name)).reversed()
  involved.page(cursor, limit, ((_, id), row) => to_item(id, try row.known_to(viewer.name)))
}

// How many are waiting for the viewer's consent.
pub fn Disclosures.awaiting(self, viewer: Viewer) -> Int {
  @rows.count_by(it => it.awaited, (viewer.thread_id, viewer.name))
}

// Whether the viewer finds the same disclosures here as in `other`, has as many to answer, and has
// the same ones in their part of the index that `page` walks.
pub spec fn Disclosures.looks_like(self, other: Disclosures, viewer: Viewer) -> Bool {
  @awaiting(viewer) == other.awaiting(viewer)
    and (every id: Text { identical(@find(viewer, id), other.find(viewer, id)) })
    and every key: (Text, Text), at: Moment {
      @is_indexed(viewer, at, key) == other.is_indexed(viewer, at, key)
    }
}

spec fn Disclosures.awaited(self, viewer: Viewer) -> SpecMap<(Text, Text), Disclosure> {
  @rows.rows_with(it => it.awaited, (viewer.thread_id, viewer.name))
}

spec fn Disclosures.is_indexed(self, viewer: Viewer, at: Moment, key: (Text, Text)) -> Bool {
  @rows.rows_with(it => it.involved, (viewer.thread_id, viewer.name, at)).has(key)
}

// Whether there's such a disclosure, and it involves the viewer.
pub spec fn Disclosures.involves(self, viewer: Viewer, thread_id: Str, id: Str) -> Bool {
  viewer.thread_id == thread_id
    and @stored(thread_id, id) is some(row)
    and row.involves(viewer.name)
}

// ## Writing

// Asks each author for their consent. To ask is to give your own.
pub fn Disclosures.request(edit self, requester: Viewer, id: Str, plan: Plan, now: Moment) {
  claim fails == (plan.items.is_empty() and plan.excerpts.is_empty())
  claim if fails { identical(self, old self) }
  claim @rows.differs_only_at(old @rows, (requester.thread_id, id))

  // It's saved with just that list, and no consent is given but the requester's own.
  claim if succeeds {
    (old self).stored(requester.thread_id, id) is none
      and @stored(requester.thread_id, id) is some(asked)
      and asked.requested_by == requester.name
      and asked.status is :open
      and asked.requested_at == now
      and asked.items == plan.items
      and asked.excerpts == plan.excerpts
      and (every name: Text {
        asked.consents.has(name)
          == ((any item in plan.items { item.author == name })
            or any excerpt in plan.excerpts { excerpt.author == name })
      })
      and every name, consent in asked.consents {
        consent == if name == requester.name { Consent.approved } else { :waiting }
      }
  }

  claim every viewer: Viewer {
    if not @involves(viewer, requester.thread_id, id) { @looks_like(old self, viewer) }
  }

  // What it adds to an author's count and list doesn't depend on what else it lists. The store
  // counts no further than 1 << 50.
  claim every viewer: Viewer {
    if succeeds and @involves(viewer, requester.thread_id, id) and viewer.name != requester.name {
      @awaiting(viewer) == min((old self).awaiting(viewer) + 1, 1 << 50)
        and every key: (Text, Text), at: Moment {
          @is_indexed(viewer, at, key)
            == ((old self).is_indexed(viewer, at, key)
              or (key == (requester.thread_id, id) and at == now))
        }
    }
  }

  Plan { items, excerpts } = plan
  if items.is_empty() and excerpts.is_empty() {
    fail error.conflict("They can already read all of that.", code: "nothing_to_disclose")
  }

  var consents = Map<Text, Consent>()
  for author in items.map(item => item.author) + excerpts.map(excerpt => excerpt.author) {
    consents[author] = if author == requester.name { :approved } else { :waiting }
  }

  disclosure = Disclosure {
    requested_by: requester.name,
    requested_at: now,
    items,
    excerpts,
    consents,
  }

  @rows.insert((requester.thread_id, id), disclosure)
}

// Records an author's answer about all of their messages and excerpts in a disclosure. They may
// change it for as long as the disclosure is open. Declining also takes back the other approvals
// that declines.stet says it overrules.
pub fn Disclosures.answer(
  edit self,
  transcript: Transcript,
  author: Viewer,
  id: Str,
  approves: Bool,
) {
  claim succeeds
    == ((old self).stored(author.thread_id, id) is some(asked)
      and asked.status is :open
      and asked.consents.has(author.name))
  claim if fails { identical(self, old self) }

  // It records the answer that was given, for that author alone.
  claim if succeeds {
    @has_answered(old self, author, id, if approves { :approved } else { :declined })
  }

  // In each other disclosure, declining takes back what the rule says, and nothing else changes.
  claim every thread: Text, other: Text {
    if succeeds
        and (thread != author.thread_id or other != id)
        and (old self).stored(author.thread_id, id) is some(asked) {
      if not approves
          and thread == author.thread_id
          and (old self).stored(thread, other) is some(row)
          and declines.is_overruled(row, asked, transcript, author) {
        @has_answered(old self, author, other, :declined)
      } else {
        identical(@stored(thread, other), (old self).stored(thread, other))
      }
    }
  }

  // Once a request is declined, none that repeats it is left for its requester to release.
  claim every other: Text {
    if succeeds
        and not approves
        and @stored(author.thread_id, id) is some(declined)
        and @stored(author.thread_id, other) is some(asked)
        and asked.status is :open
        and asked.requested_by == declined.requested_by
        and declines.repeats(asked, declined, transcript, author) {
      asked.consents.get(author.name) != :approved
    }
  }

  // Only its requester hears of the answer. Even the other authors don't.
  claim every viewer: Viewer {
    if is_bystander(viewer, author, @stored(author.thread_id, id)?.requested_by) {
      @looks_like(old self, viewer)
    }
  } by {
    // The same requests wait for them, so their count is the same.
    prove every key: (Text, Text) {
      @awaited(viewer).has(key) == (old self).awaited(viewer).has(key)
    }

    pigeonhole(@awaited(viewer).keys(), key => key, (old self).awaited(viewer).keys())
    pigeonhole((old self).awaited(viewer).keys(), key => key, @awaited(viewer).keys())

    // Their part of each disclosure is the same.
    prove every other: Text {
      identical(@find(viewer, other), (old self).find(viewer, other))
    }

    // So is their list.
    prove every key: (Text, Text), at: Moment {
      @is_indexed(viewer, at, key) == (old self).is_indexed(viewer, at, key)
    }
  }

  disclosure = @full_row(author, id)
  if not disclosure.consents.has(author.name) {
    fail error.forbidden("None of those messages is yours.", code: "not_an_author")
  }

  disclosure.check_open()
  @record(author, id, if approves { :approved } else { :declined })
  if not approves { @take_back(transcript, author, disclosure) }
}

fn Disclosures.record(edit self, author: Viewer, id: Str, consent: Consent) {
  var disclosure = @rows.get((author.thread_id, id)) else panic("the caller has found it")
  disclosure.consents[author.name] = consent
  @rows.put((author.thread_id, id), disclosure)
}

// Whether the viewer is neither that author nor the requester that they're answering.
spec fn is_bystander(viewer: Viewer, author: Viewer, requester: Text?) -> Bool {
  viewer.thread_id != author.thread_id or (viewer.name != author.name and requester != viewer.name)
}

// Whether that's the author's answer in that disclosure now, and it's otherwise as it was.
spec fn Disclosures.has_answered(
  self,
  before: Disclosures,
  author: Viewer,
  id: Str,
  consent: Consent,
) -> Bool {
  before.stored(author.thread_id, id) is some(was)
    and @stored(author.thread_id, id) is some(now)
    and identical(now, Disclosure { ..was, consents: now.consents })
    and now.consents.get(author.name) == consent
    and every name: Text {
      name == author.name or now.consents.get(name) == was.consents.get(name)
    }
}

fn Disclosures.take_back(edit self, transcript: Transcript, author: Viewer, declined: Disclosure) {
  claim every thread: Text, id: Text {
    if thread == author.thread_id
        and (old self).stored(thread, id) is some(row)
        and declines.is_overruled(row, declined, transcript, author) {
      @has_answered(old self, author, id, :declined)
    } else {
      identical(@stored(thread, id), (old self).stored(thread, id))
    }
  }

  decline = Decline(transcript, author, declined)
  keys = @rows.all_with_key(it => it.requester, declined.requested_by).keys()
  for done, key in keys {
    invariant every thread: Text, id: Text {
      if keys[..done].has((thread, id))
          and thread == author.thread_id
          and (old self).stored(thread, id) is some(row)
          and declines.is_overruled(row, declined, transcript, author) {
        @has_answered(old self, author, id, :declined)
      } else {
        identical(@stored(thread, id), (old self).stored(thread, id))
      }
    }

    if key.0 == author.thread_id
        and @rows.read(key, row => decline.overrules(transcript, row)) == true {
      @record(author, key.1, :declined)
    }
  }
}

pub spec fn reads_none(name: Str, items: [Item], transcript: Transcript, thread_id: Str) -> Bool {
  every item in items { not transcript.can_read(name, thread_id, item.message) }
}

// Whether that disclosure has this status now, and is otherwise as it was.
spec fn Disclosures.has_closed(
  self,
  before: Disclosures,
  requester: Viewer,
  id: Str,
  status: Status,
) -> Bool {
  before.stored(requester.thread_id, id) is some(asked)
    and identical(@stored(requester.thread_id, id), some(Disclosure { ..asked, status }))
}

// Shows every listed message to its new readers, or fails unless every author has approved. The
// excerpts are read in those messages, so their sources are left alone.
pub fn Disclosures.release(
  edit self,
  edit transcript: Transcript,
  requester: Viewer,
  id: Str,
  now: Moment,
) {
  claim if fails {
    identical(transcript, old transcript) and identical(self, old self)
  }

  claim succeeds
    == (old @rows.row((requester.thread_id, id)) is some(asked)
      and asked.status is :open
      and asked.requested_by == requester.name
      and (every item in asked.items { asked.consents.get(item.author) == :approved })
      and every excerpt in asked.excerpts { asked.consents.get(excerpt.author) == :approved })
  claim if succeeds and old @rows.row((requester.thread_id, id)) is some(asked) {
    every name: Text, thread: Text, message: MessageId {
      transcript.can_read(name, thread, message)
        == ((old transcript).can_read(name, thread, message)
          or (thread == requester.thread_id and lists(asked.items, message, name)))
    }
  }

  claim @rows.differs_only_at(old @rows, (requester.thread_id, id))
  claim if succeeds { @has_closed(old self, requester, id, :released) }

  claim every viewer: Viewer {
    if not @involves(viewer, requester.thread_id, id) { @looks_like(old self, viewer) }
  }

  // To everyone who can read none of its messages afterward, the transcript is as it was.
  claim every viewer: Viewer {
    if (old self).stored(requester.thread_id, id) is some(asked)
        and (viewer.thread_id != requester.thread_id
          or reads_none(viewer.name, asked.items, transcript, requester.thread_id)) {
      transcript.looks_like(old transcript, viewer)
    }
  }

  claim every thread: Text, message: MessageId {
    identical(transcript.sent(thread, message), (old transcript).sent(thread, message))
  }

  claim transcript.keeps_numbers(old transcript)
  claim if (old transcript).is_seamless() { transcript.is_seamless() }

  disclosure = @to_close(requester, id)
  if not disclosure.items.all(item => disclosure.consents.get(item.author) == :approved)
      or not disclosure.excerpts.all(
        excerpt => disclosure.consents.get(excerpt.author) == :approved
      ) {
    fail error.conflict("Not every author has approved.", code: "consent_missing")
  }

  for done, item in disclosure.items {
    invariant every name: Text, thread: Text, message: MessageId {
      transcript.can_read(name, thread, message)
        == ((old transcript).can_read(name, thread, message)
          or (thread == requester.thread_id and lists(disclosure.items[..done], message, name)))
    }

    invariant every viewer: Viewer {
      if viewer.thread_id != requester.thread_id
          or reads_none(viewer.name, disclosure.items[..done], transcript, requester.thread_id) {
        transcript.looks_like(old transcript, viewer)
      }
    }

    invariant transcript.keeps_numbers(old transcript)
    invariant if (old transcript).is_seamless() { transcript.is_seamless() }

    transcript.deliver(requester.thread_id, item.message, item.new_readers, now)
  }

  @rows.put((requester.thread_id, id), Disclosure { ..disclosure, status: :released })
}

pub fn Disclosures.withdraw(edit self, requester: Viewer, id: Str) {
  claim succeeds
    == ((old self).stored(requester.thread_id, id) is some(asked)
      and asked.status is :open
      and asked.requested_by == requester.name)
  claim if fails { identical(self, old self) }
  claim @rows.differs_only_at(old @rows, (requester.thread_id, id))
  claim if succeeds { @has_closed(old self, requester, id, :withdrawn) }
  claim every viewer: Viewer {
    if not @involves(viewer, requester.thread_id, id) { @looks_like(old self, viewer) }
  }

  disclosure = @to_close(requester, id)
  @rows.put((requester.thread_id, id), Disclosure { ..disclosure, status: :withdrawn })
}

fn Disclosures.to_close(self, requester: Viewer, id: Str) -> Disclosure {
  disclosure = @full_row(requester, id)
  if disclosure.requested_by != requester.name {
    fail error.forbidden("Only its requester can do that.", code: "not_the_requester")
  }

  disclosure.check_open()
  disclosure
}

// Unlike `find`, this includes the parts that the viewer may not be shown. A disclosure that they
// don't know of gets 404, as if it didn't exist.
fn Disclosures.full_row(self, viewer: Viewer, id: Str) -> Disclosure {
  disclosure = error.found(@rows.get((viewer.thread_id, id)))
  if disclosure.known_to(viewer.name) is none { fail error.not_found() }
  disclosure
}
