// Which messages a disclosure lists: the chosen ones, and all that those quote whole.
import error
import json { Json }
import ./audiences { Group }
import ./threads { Viewer }
import ./transcript { MessageId, Transcript, unknown_message }

// This counts messages and excerpts together. A longer chain of quotations can be disclosed in
// parts, from its oldest end.
pub const max_items = 200

pub type Numbers = List<Int> where 1 <= it.size <= max_items

// Messages are named by the requester's numbers for them.
pub data Proposal { messages: Numbers, to: Group }
pub Proposal is Json

// One message to reveal, and the recipients who couldn't read it when that was proposed.
pub data Item { message: MessageId, author: Text, new_readers: List<Text> }

pub spec fn lists(items: [Item], message: MessageId, name: Str) -> Bool {
  any item in items { item.message == message and item.new_readers.has(name) }
}

// Whether the proposal would show that message to someone who can't yet read it.
spec fn Proposal.is_new_to(
  self,
  transcript: Transcript,
  requester: Viewer,
  id: MessageId,
  name: Str,
) -> Bool {
  @to.means(requester.thread, name) and not transcript.can_read(name, requester.thread_id, id)
}

// Whether `ids` has that message, unless every recipient can already read it.
spec fn Proposal.accounts_for(
  self,
  transcript: Transcript,
  requester: Viewer,
  ids: [MessageId],
  id: MessageId,
) -> Bool {
  ids.has(id) or every name: Text { not @is_new_to(transcript, requester, id, name) }
}

// Whether `ids` accounts for each chosen message, and for each that one of `ids` quotes whole.
pub spec fn Proposal.is_covered_by(
  self,
  transcript: Transcript,
  requester: Viewer,
  ids: [MessageId],
) -> Bool {
  (every number in @messages {
    if transcript.numbered(requester, number) is some(chosen) {
      @accounts_for(transcript, requester, ids, chosen.id)
    }
  })
    and every id in ids {
      if transcript.sent(requester.thread_id, id) is some(message) {
        every quote in message.quotes {
          if transcript.is_whole(requester, quote) {
            @accounts_for(transcript, requester, ids, quote.source)
          }
        }
      }
    }
}

// Whether the people and messages that the proposal names are all there.
spec fn Proposal.is_well_formed(self, transcript: Transcript, requester: Viewer) -> Bool {
  @to.is_in(requester.thread)
    and every number in @messages { transcript.numbered(requester, number) is not none }
}

// Whether an item is a message that the requester can read, with its true author, and with just the
// recipients that it's new to.
pub spec fn Proposal.is_true_item(
  self,
  transcript: Transcript,
  requester: Viewer,
  item: Item,
) -> Bool {
  transcript.can_read(requester.name, requester.thread_id, item.message)
    and transcript.sent(requester.thread_id, item.message) is some(message)
    and item.author == message.author
    and not item.new_readers.is_empty()
    and every name: Text {
      item.new_readers.has(name) == @is_new_to(transcript, requester, item.message, name)
    }
}

// Lists the proposed messages and all that they quote whole, directly or not, from oldest to
// newest. It leaves out those that every recipient can already read.
pub fn items_for(transcript: Transcript, requester: Viewer, proposal: Proposal) -> List<Item> {
  claim if succeeds {
    every item in result { proposal.is_true_item(transcript, requester, item) }
  }

  // Nothing is missing.
  claim if succeeds {
    proposal.is_covered_by(transcript, requester, result.map(item => item.message))
  }

  // Nothing is extra: each item is in every list that has nothing missing.
  claim every ids: List<MessageId> {
    if succeeds and proposal.is_covered_by(transcript, requester, ids) {
      every item in result { ids.has(item.message) }
    }
  }

  // None comes twice, and the oldest comes first.
  claim if succeeds {
    every j in 0..result.size {
      every i in 0..j { Int(result[i].message) < Int(result[j].message) }
    }
  }

  // It's refused only for naming what isn't there, or for needing over 200 messages.
  claim if succeeds {
    proposal.is_well_formed(transcript, requester) and result.size <= 200
  }

  claim every ids: List<MessageId> {
    if proposal.is_well_formed(transcript, requester)
        and proposal.is_covered_by(transcript, requester, ids)
        and ids.size <= 200 {
      succeeds
    }
  }

  // It's made only of what the requester can read, and a refusal is too.
  claim if succeeds and proposal.to.names_in(requester.thread) returns recipients {
    every item in result {
      transcript.find(requester, item.message) is some(seen)
        and item.new_readers == recipients.filter(name => not seen.readers.has(name))
    }
  }

  claim if fails refusal {
    if proposal.to.names_in(requester.thread) fails unknown {
      identical(refusal, unknown)
    } else if transcript.first_unknown(requester, proposal.messages) is some(number) {
      identical(refusal, unknown_message(number))
    } else {
      identical(refusal, too_many())
    }
  }

  recipients = proposal.to.names_in(requester.thread)
  var to_visit = transcript.named(requester, proposal.messages).map(chosen => chosen.id)
  var visited = Set<MessageId>(), items = List<Item>()
  while to_visit.pop() is some(id) {
    invariant items.size <= max_items and items.all_distinct(item => item.message)
    invariant every item in items {
      visited.has(item.message) and proposal.is_true_item(transcript, requester, item)
    }

    invariant every item in items {
      transcript.find(requester, item.message) is some(seen)
        and item.new_readers == recipients.filter(name => not seen.readers.has(name))
    }

    invariant every done in visited { transcript.find(requester, done) is not none }
    invariant every done in visited {
      proposal.accounts_for(transcript, requester, items.map(item => item.message), done)
    }

    invariant every number in proposal.messages {
      transcript.numbered(requester, number) is some(chosen)
        and (visited.has(chosen.id) or to_visit.has(chosen.id))
    }

    invariant every item in items {
      if transcript.sent(requester.thread_id, item.message) is some(message) {
        every quote in message.quotes {
          if transcript.is_whole(requester, quote) {
            visited.has(quote.source) or to_visit.has(quote.source)
          }
        }
      }
    }

    invariant every ids: List<MessageId> {
      if proposal.is_covered_by(transcript, requester, ids) {
        (every item in items { ids.has(item.message) })
          and every next in to_visit { proposal.accounts_for(transcript, requester, ids, next) }
      }
    }

    if not visited.add(id) { continue }
    seen = transcript.known(requester, id)
    new_readers = recipients.filter(name => not seen.readers.has(name))

    // Whoever can read a message can already read what it quotes whole.
    if new_readers.is_empty() { continue }
    if items.size >= max_items {
      prove every ids: List<MessageId> {
        if proposal.is_covered_by(transcript, requester, ids) { ids.size > max_items }
      } by {
        pigeonhole(items.map(item => item.message) + [id], each => each, ids)
      }

      fail too_many()
    }

    items.push(Item { message: id, author: seen.message.author, new_readers })
    whole = seen.message.quotes.filter(quote => transcript.is_whole(requester, quote))
    to_visit.extend(whole.map(quote => quote.source))
  }

  spec listed = items.map(item => item.message)
  prove proposal.is_covered_by(transcript, requester, listed)
  oldest_first = items.sorted_by(item => Int(item.message))
  prove every id: MessageId {
    oldest_first.map(item => item.message).has(id) == listed.has(id)
  }

  oldest_first
}

pub fn too_many() -> error.Error {
  error.conflict(
    "That would reveal over {max_items} messages and excerpts. Disclose the older ones first.",
    code: "too_many",
  )
}
