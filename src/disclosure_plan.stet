// Working out what a disclosure would reveal.
import error
import json { Json }
import ./audiences { Group }
import ./excerpts { Excerpt, Mention }
import ./threads { Viewer }
import ./transcript { MessageId, Quote, Quoted, Transcript, unknown_message }

// This counts messages and excerpts together. A longer chain of quotations can be disclosed in
// parts, from its oldest end.
pub const max_items = 200

pub type Numbers = List<Int> where 1 <= it.size <= max_items

// Messages are named by the requester's numbers for them.
pub data Proposal { messages: Numbers, to: Group }
pub Proposal is Json

// One message to reveal, and the recipients who couldn't read it when that was proposed.
pub data Item { message: MessageId, author: Text, new_readers: List<Text> }

// All that a disclosure would reveal.
pub data Plan { items: List<Item>, excerpts: List<Excerpt> }

pub spec fn lists(items: [Item], message: MessageId, name: Str) -> Bool {
  any item in items { item.message == message and item.new_readers.has(name) }
}

// Whether each item names its message's true author, and none would leave a new reader with a
// quotation that they can't read, unless it's an excerpt that its author is asked about.
pub spec fn is_sound(
  items: [Item],
  listed: [Excerpt],
  transcript: Transcript,
  thread_id: Str,
) -> Bool {
  every item in items {
    transcript.sent(thread_id, item.message) is some(message)
      and item.author == message.author
      and every name in item.new_readers {
        every quote in message.quotes {
          transcript.can_read(name, thread_id, quote.source)
            or lists(items, quote.source, name)
            or (transcript.sent(thread_id, quote.source) is some(source)
              and not quote.is_whole(source)
              and (name == source.author or excerpts.asks(listed, source.author, quote, name)))
        }
      }
  }
}

// Whether that person isn't known to have the quotation's source, now or through `items`.
spec fn lacks_source(
  transcript: Transcript,
  requester: Viewer,
  items: [Item],
  quote: Quote,
  name: Str,
) -> Bool {
  if transcript.find(requester, quote.source) is none {
    transcript.sent(requester.thread_id, quote.source)?.author != name
  } else {
    not transcript.can_read(name, requester.thread_id, quote.source)
      and not lists(items, quote.source, name)
  }
}

// Whether `items` would show that quotation to someone who lacks its source.
spec fn needs_consent(
  transcript: Transcript,
  requester: Viewer,
  items: [Item],
  quote: Quote,
  name: Str,
) -> Bool {
  lacks_source(transcript, requester, items, quote, name) and any item in items {
    item.new_readers.has(name)
      and transcript.sent(requester.thread_id, item.message) is some(message)
      and message.quotes.has(quote)
  }
}

// Whether `seen` has each quotation that needs consent, as the requester sees it.
spec fn has_each_excerpt(
  seen: [Quoted],
  transcript: Transcript,
  requester: Viewer,
  items: [Item],
) -> Bool {
  every quote: Quote, name: Text {
    if needs_consent(transcript, requester, items, quote, name) {
      any quoted in seen { transcript.shows_as(requester, quote, quoted) }
    }
  }
}

// Whether the proposal would show that message to someone who can't yet read it.
spec fn Proposal.is_new_to(
  self,
  transcript: Transcript,
  requester: Viewer,
  id: MessageId,
  name: Str,
) -> Bool {
  @to.means(requester.thread, name) and not transcript.can_read(name, requester.thread_id, id)
}

// Whether `ids` has that message, unless every recipient can already read it.
spec fn Proposal.accounts_for(
  self,
  transcript: Transcript,
  requester: Viewer,
  ids: [MessageId],
  id: MessageId,
) -> Bool {
  ids.has(id) or every name: Text { not @is_new_to(transcript, requester, id, name) }
}

// Whether `ids` accounts for each chosen message, and for each that one of `ids` quotes whole.
pub spec fn Proposal.is_covered_by(
  self,
  transcript: Transcript,
  requester: Viewer,
  ids: [MessageId],
) -> Bool {
  (every number in @messages {
    if transcript.numbered(requester, number) is some(chosen) {
      @accounts_for(transcript, requester, ids, chosen.id)
    }
  })
    and every id in ids {
      if transcript.sent(requester.thread_id, id) is some(message) {
        every quote in message.quotes {
          if transcript.is_whole(requester, quote) {
            @accounts_for(transcript, requester, ids, quote.source)
          }
        }
      }
    }
}

// Whether the people and messages that the proposal names are all there.
spec fn Proposal.is_well_formed(self, transcript: Transcript, requester: Viewer) -> Bool {
  @to.is_in(requester.thread)
    and every number in @messages { transcript.numbered(requester, number) is not none }
}

// Whether an item is a message that the requester can read, with its true author, and with just the
// recipients that it's new to.
spec fn Proposal.is_true_item(self, transcript: Transcript, requester: Viewer, item: Item) -> Bool {
  transcript.can_read(requester.name, requester.thread_id, item.message)
    and transcript.sent(requester.thread_id, item.message) is some(message)
    and item.author == message.author
    and not item.new_readers.is_empty()
    and every name: Text {
      item.new_readers.has(name) == @is_new_to(transcript, requester, item.message, name)
    }
}

// Lists the messages that would go whole, and the excerpts that would go with them.
pub fn plan(transcript: Transcript, requester: Viewer, proposal: Proposal) -> Plan {
  claim if succeeds {
    items_for(transcript, requester, proposal) returns items and result.items == items
  }

  // Its true author is asked about each quotation and person that need consent, and about no other.
  claim every author: Text, quote: Quote, name: Text {
    if succeeds {
      excerpts.asks(result.excerpts, author, quote, name)
        == (needs_consent(transcript, requester, result.items, quote, name)
          and transcript.sent(requester.thread_id, quote.source)?.author == author)
    }
  }

  // Releasing it would put nobody's words in front of someone that they weren't asked about.
  claim if succeeds {
    is_sound(result.items, result.excerpts, transcript, requester.thread_id)
  }

  // Excerpts count toward the limit of 200, and those that the requester can't tell apart count
  // once.
  claim if succeeds { result.items.size + result.excerpts.size <= 200 }
  claim every seen: List<Quoted> {
    if items_for(transcript, requester, proposal) returns items
        and has_each_excerpt(seen, transcript, requester, items)
        and items.size + seen.size <= 200 {
      succeeds and result.excerpts.size <= seen.size
    }
  }

  items = items_for(transcript, requester, proposal)
  prove is_uniform(transcript, requester, items)
  listed = excerpts_for(transcript, requester, items)
  if items.size + listed.size > max_items { fail too_many() }
  proof is_sound_if_covered(transcript, requester, proposal, items, listed)
  Plan { items, excerpts: listed }
}

proof fn is_sound_if_covered(
  transcript: Transcript,
  requester: Viewer,
  proposal: Proposal,
  items: [Item],
  listed: [Excerpt],
) {
  require every item in items { proposal.is_true_item(transcript, requester, item) }
  require proposal.is_covered_by(transcript, requester, items.map(item => item.message))
  require all_traceable(transcript, requester, items)
  require every author: Text, quote: Quote, name: Text {
    if needs_consent(transcript, requester, items, quote, name)
        and transcript.sent(requester.thread_id, quote.source)?.author == author {
      excerpts.asks(listed, author, quote, name)
    }
  }

  claim is_sound(items, listed, transcript, requester.thread_id)

  spec thread_id = requester.thread_id
  prove every item in items {
    if transcript.sent(thread_id, item.message) is some(message) {
      every name in item.new_readers {
        every quote in message.quotes {
          if transcript.is_whole(requester, quote) {
            transcript.can_read(name, thread_id, quote.source) or lists(items, quote.source, name)
          }
        }
      }
    }
  }
}

// Whether the requester can read each item, and each goes to all of the items' new readers who
// can't yet read it.
spec fn is_uniform(transcript: Transcript, requester: Viewer, items: [Item]) -> Bool {
  every item in items {
    transcript.find(requester, item.message) is not none and every name in item.new_readers {
      requester.thread.includes(name) and every other in items {
        transcript.can_read(name, requester.thread_id, other.message) or other.new_readers.has(name)
      }
    }
  }
}

// Whether the quotation has a source, which the requester can read unless it's an excerpt.
spec fn is_traceable(transcript: Transcript, requester: Viewer, quote: Quote) -> Bool {
  transcript.sent(requester.thread_id, quote.source) is some(source)
    and (transcript.find(requester, quote.source) is not none or not quote.is_whole(source))
}

spec fn all_traceable(transcript: Transcript, requester: Viewer, items: [Item]) -> Bool {
  every item in items {
    transcript.sent(requester.thread_id, item.message) is some(message)
      and every quote in message.quotes { is_traceable(transcript, requester, quote) }
  }
}

fn excerpts_for(transcript: Transcript, requester: Viewer, items: [Item]) -> List<Excerpt> {
  claim if is_uniform(transcript, requester, items) { all_traceable(transcript, requester, items) }
  claim every author: Text, quote: Quote, name: Text {
    if is_uniform(transcript, requester, items) {
      excerpts.asks(result, author, quote, name)
        == (needs_consent(transcript, requester, items, quote, name)
          and transcript.sent(requester.thread_id, quote.source)?.author == author)
    }
  }

  claim every seen: List<Quoted> {
    if is_uniform(transcript, requester, items)
        and has_each_excerpt(seen, transcript, requester, items) {
      result.size <= seen.size
    }
  }

  mentions = mentions_in(transcript, requester, items)
  names = requester.thread.names()
  prove every name: Text { names.has(name) == requester.thread.includes(name) }
  prove every seen: List<Quoted> {
    if is_uniform(transcript, requester, items)
        and has_each_excerpt(seen, transcript, requester, items) {
      every mention in mentions { seen.has(mention.quoted) }
    }
  } by {
    prove every mention in mentions { seen.has(mention.quoted) } by {
      prove mention.new_readers.has(mention.new_readers[0])
    }
  }

  excerpts.gather(mentions, names)
}

// Each quotation in the items that needs consent. This and `mentions_of` read the transcript only
// in a `map`, so that privacy.stet can compare two runs of them.
pub fn mentions_in(transcript: Transcript, requester: Viewer, items: [Item]) -> List<Mention> {
  claim if is_uniform(transcript, requester, items) { all_traceable(transcript, requester, items) }
  claim every mention in result {
    transcript.shows_as(requester, mention.quote, mention.quoted)
      and not mention.new_readers.is_empty()
  }

  claim every quote: Quote, name: Text {
    if is_uniform(transcript, requester, items) {
      (any mention in result { mention.quote == quote and mention.new_readers.has(name) })
        == needs_consent(transcript, requester, items, quote, name)
    }
  }

  items.map(item => mentions_of(transcript, requester, items, item)).flat_map(it => it)
}

pub fn mentions_of(
  transcript: Transcript,
  requester: Viewer,
  items: [Item],
  item: Item,
) -> List<Mention> {
  claim every mention in result {
    transcript.shows_as(requester, mention.quote, mention.quoted)
      and not mention.new_readers.is_empty()
  }

  claim if is_uniform(transcript, requester, items) and items.has(item) {
    transcript.sent(requester.thread_id, item.message) is some(message)
      and (every quote in message.quotes { is_traceable(transcript, requester, quote) })
      and every quote: Quote, name: Text {
        (any mention in result { mention.quote == quote and mention.new_readers.has(name) })
          == (message.quotes.has(quote)
            and item.new_readers.has(name)
            and lacks_source(transcript, requester, items, quote, name))
      }
  }

  quotes = transcript.known(requester, item.message).message.quotes
  quotes.map(quote => mention(transcript, requester, items, item, quote)).filter_map(it => it)
}

// Returns those of an item's new readers who need consent to see one of its quotations, or none if
// none of them does.
pub fn mention(
  transcript: Transcript,
  requester: Viewer,
  items: [Item],
  item: Item,
  quote: Quote,
) -> Mention? {
  claim if result is some(found) {
    found.quote == quote
      and transcript.shows_as(requester, quote, found.quoted)
      and not found.new_readers.is_empty()
  }

  claim if is_uniform(transcript, requester, items) and items.has(item) {
    is_traceable(transcript, requester, quote) and every name: Text {
      (result is some(found) and found.new_readers.has(name))
        == (item.new_readers.has(name) and lacks_source(transcript, requester, items, quote, name))
    }
  }

  // A listed source goes whole to every recipient who can't yet read it.
  if items.any(other => other.message == quote.source) { return none }

  quoted = transcript.quoted(requester, quote, item.message)
  new_readers = match transcript.find(requester, quote.source) {
    some(source) => item.new_readers.filter(name => not source.readers.has(name))
    none => item.new_readers.filter(name => name != quoted.author)  // Its readers are a secret.
  }

  if new_readers.is_empty() { none } else { Mention { quote, quoted, new_readers } }
}

// Lists the proposed messages and all that they quote whole, directly or not, from oldest to
// newest. It leaves out those that every recipient can already read.
pub fn items_for(transcript: Transcript, requester: Viewer, proposal: Proposal) -> List<Item> {
  claim if succeeds {
    every item in result { proposal.is_true_item(transcript, requester, item) }
  }

  // Nothing is missing.
  claim if succeeds {
    proposal.is_covered_by(transcript, requester, result.map(item => item.message))
  }

  // Nothing is extra: each item is in every list that has nothing missing.
  claim every ids: List<MessageId> {
    if succeeds and proposal.is_covered_by(transcript, requester, ids) {
      every item in result { ids.has(item.message) }
    }
  }

  // None comes twice, and the oldest comes first.
  claim if succeeds {
    every j in 0..result.size {
      every i in 0..j { Int(result[i].message) < Int(result[j].message) }
    }
  }

  // It's refused only for naming what isn't there, or for needing over 200 messages.
  claim if succeeds {
    proposal.is_well_formed(transcript, requester) and result.size <= 200
  }

  claim every ids: List<MessageId> {
    if proposal.is_well_formed(transcript, requester)
        and proposal.is_covered_by(transcript, requester, ids)
        and ids.size <= 200 {
      succeeds
    }
  }

  // It's made only of what the requester can read, and a refusal is too.
  claim if succeeds and proposal.to.names_in(requester.thread) returns recipients {
    every item in result {
      transcript.find(requester, item.message) is some(seen)
        and item.new_readers == recipients.filter(name => not seen.readers.has(name))
    }
  }

  claim if fails refusal {
    if proposal.to.names_in(requester.thread) fails unknown {
      identical(refusal, unknown)
    } else if transcript.first_unknown(requester, proposal.messages) is some(number) {
      identical(refusal, unknown_message(number))
    } else {
      identical(refusal, too_many())
    }
  }

  recipients = proposal.to.names_in(requester.thread)
  var to_visit = transcript.named(requester, proposal.messages).map(chosen => chosen.id)
  var visited = Set<MessageId>(), items = List<Item>()
  while to_visit.pop() is some(id) {
    invariant items.size <= max_items and items.all_distinct(item => item.message)
    invariant every item in items {
      visited.has(item.message) and proposal.is_true_item(transcript, requester, item)
    }

    invariant every item in items {
      transcript.find(requester, item.message) is some(seen)
        and item.new_readers == recipients.filter(name => not seen.readers.has(name))
    }

    invariant every done in visited { transcript.find(requester, done) is not none }
    invariant every done in visited {
      proposal.accounts_for(transcript, requester, items.map(item => item.message), done)
    }

    invariant every number in proposal.messages {
      transcript.numbered(requester, number) is some(chosen)
        and (visited.has(chosen.id) or to_visit.has(chosen.id))
    }

    invariant every item in items {
      if transcript.sent(requester.thread_id, item.message) is some(message) {
        every quote in message.quotes {
          if transcript.is_whole(requester, quote) {
            visited.has(quote.source) or to_visit.has(quote.source)
          }
        }
      }
    }

    invariant every ids: List<MessageId> {
      if proposal.is_covered_by(transcript, requester, ids) {
        (every item in items { ids.has(item.message) })
          and every next in to_visit { proposal.accounts_for(transcript, requester, ids, next) }
      }
    }

    if not visited.add(id) { continue }
    seen = transcript.known(requester, id)
    new_readers = recipients.filter(name => not seen.readers.has(name))

    // Whoever can read a message can already read what it quotes whole.
    if new_readers.is_empty() { continue }
    if items.size >= max_items {
      prove every ids: List<MessageId> {
        if proposal.is_covered_by(transcript, requester, ids) { ids.size > max_items }
      } by {
        pigeonhole(items.map(item => item.message) + [id], each => each, ids)
      }

      fail too_many()
    }

    items.push(Item { message: id, author: seen.message.author, new_readers })
    whole = seen.message.quotes.filter(quote => transcript.is_whole(requester, quote))
    to_visit.extend(whole.map(quote => quote.source))
  }

  spec listed = items.map(item => item.message)
  prove proposal.is_covered_by(transcript, requester, listed)
  oldest_first = items.sorted_by(item => Int(item.message))
  prove every id: MessageId {
    oldest_first.map(item => item.message).has(id) == listed.has(id)
  }

  oldest_first
}

fn too_many() -> error.Error {
  error.conflict(
    "That would reveal over {max_items} messages and excerpts. Disclose the older ones first.",
    code: "too_many",
  )
}
