// Which excerpts a disclosure lists: what its messages quote, for those who wouldn't have the
// source.
import ./excerpts { Excerpt, Mention }
import ./listed_messages { Item, lists }
import ./threads { Viewer }
import ./transcript { Quote, Quoted, Transcript }

// Whether that person isn't known to have the quotation's source, now or through `items`.
spec fn lacks_source(
  transcript: Transcript,
  requester: Viewer,
  items: [Item],
  quote: Quote,
  name: Str,
) -> Bool {
  if transcript.find(requester, quote.source) is none {
    transcript.sent(requester.thread_id, quote.source)?.author != name
  } else {
    not transcript.can_read(name, requester.thread_id, quote.source)
      and not lists(items, quote.source, name)
  }
}

// Whether `items` would show that quotation to someone who lacks its source.
pub spec fn needs_consent(
  transcript: Transcript,
  requester: Viewer,
  items: [Item],
  quote: Quote,
  name: Str,
) -> Bool {
  lacks_source(transcript, requester, items, quote, name) and any item in items {
    item.new_readers.has(name)
      and transcript.sent(requester.thread_id, item.message) is some(message)
      and message.quotes.has(quote)
  }
}

// Whether `seen` has each quotation that needs consent, as the requester sees it.
pub spec fn has_each_excerpt(
  seen: [Quoted],
  transcript: Transcript,
  requester: Viewer,
  items: [Item],
) -> Bool {
  every quote: Quote, name: Text {
    if needs_consent(transcript, requester, items, quote, name) {
      any quoted in seen { transcript.shows_as(requester, quote, quoted) }
    }
  }
}

// Whether the requester can read each item, and each goes to all of the items' new readers who
// can't yet read it.
pub spec fn is_uniform(transcript: Transcript, requester: Viewer, items: [Item]) -> Bool {
  every item in items {
    transcript.find(requester, item.message) is not none and every name in item.new_readers {
      requester.thread.includes(name) and every other in items {
        transcript.can_read(name, requester.thread_id, other.message) or other.new_readers.has(name)
      }
    }
  }
}

// Whether the quotation has a source, which the requester can read unless it's an excerpt.
spec fn is_traceable(transcript: Transcript, requester: Viewer, quote: Quote) -> Bool {
  transcript.sent(requester.thread_id, quote.source) is some(source)
    and (transcript.find(requester, quote.source) is not none or not quote.is_whole(source))
}

pub spec fn all_traceable(transcript: Transcript, requester: Viewer, items: [Item]) -> Bool {
  every item in items {
    transcript.sent(requester.thread_id, item.message) is some(message)
      and every quote in message.quotes { is_traceable(transcript, requester, quote) }
  }
}

// Lists the excerpts that would go with the items, and that their authors have to be asked about.
pub fn excerpts_for(transcript: Transcript, requester: Viewer, items: [Item]) -> List<Excerpt> {
  claim if is_uniform(transcript, requester, items) { all_traceable(transcript, requester, items) }
  claim every author: Text, quote: Quote, name: Text {
    if is_uniform(transcript, requester, items) {
      excerpts.asks(result, author, quote, name)
        == (needs_consent(transcript, requester, items, quote, name)
          and transcript.sent(requester.thread_id, quote.source)?.author == author)
    }
  }

  claim every seen: List<Quoted> {
    if is_uniform(transcript, requester, items)
        and has_each_excerpt(seen, transcript, requester, items) {
      result.size <= seen.size
    }
  }

  mentions = needed_mentions(transcript, requester, items)
  names = requester.thread.names()
  prove every name: Text { names.has(name) == requester.thread.includes(name) }
  prove every seen: List<Quoted> {
    if is_uniform(transcript, requester, items)
        and has_each_excerpt(seen, transcript, requester, items) {
      every mention in mentions { seen.has(mention.quoted) }
    }
  } by {
    prove every mention in mentions { seen.has(mention.quoted) } by {
      prove mention.new_readers.has(mention.new_readers[0])
    }
  }

  excerpts.gather(mentions, names)
}

// A mention for each quotation in the items that needs consent. This and `needed_in_item` read the
// transcript only in a `map`, so that privacy.stet can compare two runs of them.
pub fn needed_mentions(transcript: Transcript, requester: Viewer, items: [Item]) -> List<Mention> {
  claim if is_uniform(transcript, requester, items) { all_traceable(transcript, requester, items) }
  claim every mention in result {
    transcript.shows_as(requester, mention.quote, mention.quoted)
      and not mention.new_readers.is_empty()
  }

  claim every quote: Quote, name: Text {
    if is_uniform(transcript, requester, items) {
      (any mention in result { mention.quote == quote and mention.new_readers.has(name) })
        == needs_consent(transcript, requester, items, quote, name)
    }
  }

  items.map(item => needed_in_item(transcript, requester, items, item)).flat_map(it => it)
}

pub fn needed_in_item(
  transcript: Transcript,
  requester: Viewer,
  items: [Item],
  item: Item,
) -> List<Mention> {
  claim every mention in result {
    transcript.shows_as(requester, mention.quote, mention.quoted)
      and not mention.new_readers.is_empty()
  }

  claim if is_uniform(transcript, requester, items) and items.has(item) {
    transcript.sent(requester.thread_id, item.message) is some(message)
      and (every quote in message.quotes { is_traceable(transcript, requester, quote) })
      and every quote: Quote, name: Text {
        (any mention in result { mention.quote == quote and mention.new_readers.has(name) })
          == (message.quotes.has(quote)
            and item.new_readers.has(name)
            and lacks_source(transcript, requester, items, quote, name))
      }
  }

  quotes = transcript.known(requester, item.message).message.quotes
  quotes
    .map(quote => needed_for_quote(transcript, requester, items, item, quote))
    .filter_map(it => it)
}

// Returns those of an item's new readers who need consent to see one of its quotations, or none if
// none of them does.
pub fn needed_for_quote(
  transcript: Transcript,
  requester: Viewer,
  items: [Item],
  item: Item,
  quote: Quote,
) -> Mention? {
  claim if result is some(found) {
    found.quote == quote
      and transcript.shows_as(requester, quote, found.quoted)
      and not found.new_readers.is_empty()
  }

  claim if is_uniform(transcript, requester, items) and items.has(item) {
    is_traceable(transcript, requester, quote) and every name: Text {
      (result is some(found) and found.new_readers.has(name))
        == (item.new_readers.has(name) and lacks_source(transcript, requester, items, quote, name))
    }
  }

  // A listed source goes whole to every recipient who can't yet read it.
  if items.any(other => other.message == quote.source) { return none }

  quoted = transcript.quoted(requester, quote, item.message)
  new_readers = match transcript.find(requester, quote.source) {
    some(source) => item.new_readers.filter(name => not source.readers.has(name))
    none => item.new_readers.filter(name => name != quoted.author)  // Its readers are a secret.
  }

  if new_readers.is_empty() { none } else { Mention { quote, quoted, new_readers } }
}
