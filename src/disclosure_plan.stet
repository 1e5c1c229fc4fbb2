// Working out what a disclosure would reveal.
import ./excerpts { Excerpt, Mention }
import ./listed_messages { Item, Proposal, items_for, lists, max_items, too_many }
import ./threads { Viewer }
import ./transcript { Quote, Quoted, Transcript }

// All that a disclosure would reveal.
pub data Plan { items: List<Item>, excerpts: List<Excerpt> }

// Whether each item names its message's true author, and none would leave a new reader with a
// quotation that they can't read, unless it's an excerpt that its author is asked about.
pub spec fn is_sound(
  items: [Item],
  listed: [Excerpt],
  transcript: Transcript,
  thread_id: Str,
) -> Bool {
  every item in items {
    transcript.sent(thread_id, item.message) is some(message)
      and item.author == message.author
      and every name in item.new_readers {
        every quote in message.quotes {
          transcript.can_read(name, thread_id, quote.source)
            or lists(items, quote.source, name)
            or (transcript.sent(thread_id, quote.source) is some(source)
              and not quote.is_whole(source)
              and (name == source.author or excerpts.asks(listed, source.author, quote, name)))
        }
      }
  }
}

// Whether that person isn't known to have the quotation's source, now or through `items`.
spec fn lacks_source(
  transcript: Transcript,
  requester: Viewer,
  items: [Item],
  quote: Quote,
  name: Str,
) -> Bool {
  if transcript.find(requester, quote.source) is none {
    transcript.sent(requester.thread_id, quote.source)?.author != name
  } else {
    not transcript.can_read(name, requester.thread_id, quote.source)
      and not lists(items, quote.source, name)
  }
}

// Whether `items` would show that quotation to someone who lacks its source.
spec fn needs_consent(
  transcript: Transcript,
  requester: Viewer,
  items: [Item],
  quote: Quote,
  name: Str,
) -> Bool {
  lacks_source(transcript, requester, items, quote, name) and any item in items {
    item.new_readers.has(name)
      and transcript.sent(requester.thread_id, item.message) is some(message)
      and message.quotes.has(quote)
  }
}

// Whether `seen` has each quotation that needs consent, as the requester sees it.
spec fn has_each_excerpt(
  seen: [Quoted],
  transcript: Transcript,
  requester: Viewer,
  items: [Item],
) -> Bool {
  every quote: Quote, name: Text {
    if needs_consent(transcript, requester, items, quote, name) {
      any quoted in seen { transcript.shows_as(requester, quote, quoted) }
    }
  }
}

// Lists the messages that would go whole, and the excerpts that would go with them.
pub fn plan(transcript: Transcript, requester: Viewer, proposal: Proposal) -> Plan {
  claim if succeeds {
    items_for(transcript, requester, proposal) returns items and result.items == items
  }

  // Its true author is asked about each quotation and person that need consent, and about no other.
  claim every author: Text, quote: Quote, name: Text {
    if succeeds {
      excerpts.asks(result.excerpts, author, quote, name)
        == (needs_consent(transcript, requester, result.items, quote, name)
          and transcript.sent(requester.thread_id, quote.source)?.author == author)
    }
  }

  // Releasing it would put nobody's words in front of someone that they weren't asked about.
  claim if succeeds {
    is_sound(result.items, result.excerpts, transcript, requester.thread_id)
  }

  // Excerpts count toward the limit of 200, and those that the requester can't tell apart count
  // once.
  claim if succeeds { result.items.size + result.excerpts.size <= 200 }
  claim every seen: List<Quoted> {
    if items_for(transcript, requester, proposal) returns items
        and has_each_excerpt(seen, transcript, requester, items)
        and items.size + seen.size <= 200 {
      succeeds and result.excerpts.size <= seen.size
    }
  }

  items = items_for(transcript, requester, proposal)
  prove is_uniform(transcript, requester, items)
  listed = excerpts_for(transcript, requester, items)
  if items.size + listed.size > max_items { fail too_many() }
  proof is_sound_if_covered(transcript, requester, proposal, items, listed)
  Plan { items, excerpts: listed }
}

proof fn is_sound_if_covered(
  transcript: Transcript,
  requester: Viewer,
  proposal: Proposal,
  items: [Item],
  listed: [Excerpt],
) {
  require every item in items { proposal.is_true_item(transcript, requester, item) }
  require proposal.is_covered_by(transcript, requester, items.map(item => item.message))
  require all_traceable(transcript, requester, items)
  require every author: Text, quote: Quote, name: Text {
    if needs_consent(transcript, requester, items, quote, name)
        and transcript.sent(requester.thread_id, quote.source)?.author == author {
      excerpts.asks(listed, author, quote, name)
    }
  }

  claim is_sound(items, listed, transcript, requester.thread_id)

  spec thread_id = requester.thread_id
  prove every item in items {
    if transcript.sent(thread_id, item.message) is some(message) {
      every name in item.new_readers {
        every quote in message.quotes {
          if transcript.is_whole(requester, quote) {
            transcript.can_read(name, thread_id, quote.source) or lists(items, quote.source, name)
          }
        }
      }
    }
  }
}

// Whether the requester can read each item, and each goes to all of the items' new readers who
// can't yet read it.
spec fn is_uniform(transcript: Transcript, requester: Viewer, items: [Item]) -> Bool {
  every item in items {
    transcript.find(requester, item.message) is not none and every name in item.new_readers {
      requester.thread.includes(name) and every other in items {
        transcript.can_read(name, requester.thread_id, other.message) or other.new_readers.has(name)
      }
    }
  }
}

// Whether the quotation has a source, which the requester can read unless it's an excerpt.
spec fn is_traceable(transcript: Transcript, requester: Viewer, quote: Quote) -> Bool {
  transcript.sent(requester.thread_id, quote.source) is some(source)
    and (transcript.find(requester, quote.source) is not none or not quote.is_whole(source))
}

spec fn all_traceable(transcript: Transcript, requester: Viewer, items: [Item]) -> Bool {
  every item in items {
    transcript.sent(requester.thread_id, item.message) is some(message)
      and every quote in message.quotes { is_traceable(transcript, requester, quote) }
  }
}

fn excerpts_for(transcript: Transcript, requester: Viewer, items: [Item]) -> List<Excerpt> {
  claim if is_uniform(transcript, requester, items) { all_traceable(transcript, requester, items) }
  claim every author: Text, quote: Quote, name: Text {
    if is_uniform(transcript, requester, items) {
      excerpts.asks(result, author, quote, name)
        == (needs_consent(transcript, requester, items, quote, name)
          and transcript.sent(requester.thread_id, quote.source)?.author == author)
    }
  }

  claim every seen: List<Quoted> {
    if is_uniform(transcript, requester, items)
        and has_each_excerpt(seen, transcript, requester, items) {
      result.size <= seen.size
    }
  }

  mentions = mentions_in(transcript, requester, items)
  names = requester.thread.names()
  prove every name: Text { names.has(name) == requester.thread.includes(name) }
  prove every seen: List<Quoted> {
    if is_uniform(transcript, requester, items)
        and has_each_excerpt(seen, transcript, requester, items) {
      every mention in mentions { seen.has(mention.quoted) }
    }
  } by {
    prove every mention in mentions { seen.has(mention.quoted) } by {
      prove mention.new_readers.has(mention.new_readers[0])
    }
  }

  excerpts.gather(mentions, names)
}

// Each quotation in the items that needs consent. This and `mentions_of` read the transcript only
// in a `map`, so that privacy.stet can compare two runs of them.
pub fn mentions_in(transcript: Transcript, requester: Viewer, items: [Item]) -> List<Mention> {
  claim if is_uniform(transcript, requester, items) { all_traceable(transcript, requester, items) }
  claim every mention in result {
    transcript.shows_as(requester, mention.quote, mention.quoted)
      and not mention.new_readers.is_empty()
  }

  claim every quote: Quote, name: Text {
    if is_uniform(transcript, requester, items) {
      (any mention in result { mention.quote == quote and mention.new_readers.has(name) })
        == needs_consent(transcript, requester, items, quote, name)
    }
  }

  items.map(item => mentions_of(transcript, requester, items, item)).flat_map(it => it)
}

pub fn mentions_of(
  transcript: Transcript,
  requester: Viewer,
  items: [Item],
  item: Item,
) -> List<Mention> {
  claim every mention in result {
    transcript.shows_as(requester, mention.quote, mention.quoted)
      and not mention.new_readers.is_empty()
  }

  claim if is_uniform(transcript, requester, items) and items.has(item) {
    transcript.sent(requester.thread_id, item.message) is some(message)
      and (every quote in message.quotes { is_traceable(transcript, requester, quote) })
      and every quote: Quote, name: Text {
        (any mention in result { mention.quote == quote and mention.new_readers.has(name) })
          == (message.quotes.has(quote)
            and item.new_readers.has(name)
            and lacks_source(transcript, requester, items, quote, name))
      }
  }

  quotes = transcript.known(requester, item.message).message.quotes
  quotes.map(quote => mention(transcript, requester, items, item, quote)).filter_map(it => it)
}

// Returns those of an item's new readers who need consent to see one of its quotations, or none if
// none of them does.
pub fn mention(
  transcript: Transcript,
  requester: Viewer,
  items: [Item],
  item: Item,
  quote: Quote,
) -> Mention? {
  claim if result is some(found) {
    found.quote == quote
      and transcript.shows_as(requester, quote, found.quoted)
      and not found.new_readers.is_empty()
  }

  claim if is_uniform(transcript, requester, items) and items.has(item) {
    is_traceable(transcript, requester, quote) and every name: Text {
      (result is some(found) and found.new_readers.has(name))
        == (item.new_readers.has(name) and lacks_source(transcript, requester, items, quote, name))
    }
  }

  // A listed source goes whole to every recipient who can't yet read it.
  if items.any(other => other.message == quote.source) { return none }

  quoted = transcript.quoted(requester, quote, item.message)
  new_readers = match transcript.find(requester, quote.source) {
    some(source) => item.new_readers.filter(name => not source.readers.has(name))
    none => item.new_readers.filter(name => name != quoted.author)  // Its readers are a secret.
  }

  if new_readers.is_empty() { none } else { Mention { quote, quoted, new_readers } }
}
