// Working out what a disclosure would reveal. listed_messages.stet lists its messages, and then
// listed_excerpts.stet lists the excerpts that those quote.
import ./excerpts { Excerpt }
import ./listed_excerpts {
  all_traceable, excerpts_for, has_each_excerpt, is_uniform, needs_consent,
}
import ./listed_messages { Item, Proposal, items_for, lists, max_items, too_many }
import ./threads { Viewer }
import ./transcript { Quote, Quoted, Transcript }

// All that a disclosure would reveal.
pub data Plan { items: List<Item>, excerpts: List<Excerpt> }

// Whether each item names its message's true author, and none would leave a new reader with a
// quotation that they can't read, unless it's an excerpt that its author is asked about.
pub spec fn is_sound(
  items: [Item],
  listed: [Excerpt],
  transcript: Transcript,
  thread_id: Str,
) -> Bool {
  every item in items {
    transcript.sent(thread_id, item.message) is some(message)
      and item.author == message.author
      and every name in item.new_readers {
        every quote in message.quotes {
          transcript.can_read(name, thread_id, quote.source)
            or lists(items, quote.source, name)
            or (transcript.sent(thread_id, quote.source) is some(source)
              and not quote.is_whole(source)
              and (name == source.author or excerpts.asks(listed, source.author, quote, name)))
        }
      }
  }
}

// Lists the messages that would go whole, and the excerpts that would go with them.
pub fn plan(transcript: Transcript, requester: Viewer, proposal: Proposal) -> Plan {
  claim if succeeds {
    items_for(transcript, requester, proposal) returns items and result.items == items
  }

  // Its true author is asked about each quotation and person that need consent, and about no other.
  claim every author: Text, quote: Quote, name: Text {
    if succeeds {
      excerpts.asks(result.excerpts, author, quote, name)
        == (needs_consent(transcript, requester, result.items, quote, name)
          and transcript.sent(requester.thread_id, quote.source)?.author == author)
    }
  }

  // Releasing it would put nobody's words in front of someone that they weren't asked about.
  claim if succeeds {
    is_sound(result.items, result.excerpts, transcript, requester.thread_id)
  }

  // Excerpts count toward the limit of 200, and those that the requester can't tell apart count
  // once.
  claim if succeeds { result.items.size + result.excerpts.size <= 200 }
  claim every seen: List<Quoted> {
    if items_for(transcript, requester, proposal) returns items
        and has_each_excerpt(seen, transcript, requester, items)
        and items.size + seen.size <= 200 {
      succeeds and result.excerpts.size <= seen.size
    }
  }

  items = items_for(transcript, requester, proposal)
  prove is_uniform(transcript, requester, items)
  listed = excerpts_for(transcript, requester, items)
  if items.size + listed.size > max_items { fail too_many() }
  proof is_sound_if_covered(transcript, requester, proposal, items, listed)
  Plan { items, excerpts: listed }
}

proof fn is_sound_if_covered(
  transcript: Transcript,
  requester: Viewer,
  proposal: Proposal,
  items: [Item],
  listed: [Excerpt],
) {
  require every item in items { proposal.is_true_item(transcript, requester, item) }
  require proposal.is_covered_by(transcript, requester, items.map(item => item.message))
  require all_traceable(transcript, requester, items)
  require every author: Text, quote: Quote, name: Text {
    if needs_consent(transcript, requester, items, quote, name)
        and transcript.sent(requester.thread_id, quote.source)?.author == author {
      excerpts.asks(listed, author, quote, name)
    }
  }

  claim is_sound(items, listed, transcript, requester.thread_id)

  spec thread_id = requester.thread_id
  prove every item in items {
    if transcript.sent(thread_id, item.message) is some(message) {
      every name in item.new_readers {
        every quote in message.quotes {
          if transcript.is_whole(requester, quote) {
            transcript.can_read(name, thread_id, quote.source) or lists(items, quote.source, name)
          }
        }
      }
    }
  }
}
