// Working out what a disclosure would reveal.
import error
import json { Json }
import ./audiences { Group }
import ./threads { Viewer }
import ./transcript { MessageId, Transcript }

// A longer chain of quotations can be disclosed in parts, from its oldest end.
pub const max_items = 200

pub type Numbers = List<Int> where 1 <= it.size <= max_items

// Messages are named by the requester's numbers for them.
pub data Proposal { messages: Numbers, to: Group }
pub Proposal is Json

// One message to reveal, and the recipients who couldn't read it when that was proposed.
pub data Item { message: MessageId, author: Text, new_readers: List<Text> }

// Lists the proposed messages and all that they quote, directly or not, from oldest to newest. It
// leaves out those that every recipient can already read.
pub fn plan(transcript: Transcript, requester: Viewer, proposal: Proposal) -> List<Item> {
  recipients = proposal.to.names_in(requester.thread)
  var to_visit = proposal.messages.map(number => transcript.named(requester, number).id)
  var visited = Set<MessageId>(), items = List<Item>()
  while to_visit.pop() is some(id) {
    if not visited.add(id) { continue }
    seen = transcript.known(requester, id)
    new_readers = recipients.filter(name => not seen.readers.has(name))

    // Whoever can read a message can already read what it quotes.
    if new_readers.is_empty() { continue }
    if items.size >= max_items {
      fail error.conflict(
        "That would reveal over {max_items} messages. Disclose the older ones first.",
        code: "too_many",
      )
    }

    items.push(Item { message: id, author: seen.message.author, new_readers })
    to_visit.extend(seen.message.quotes.map(quote => quote.source))
  }

  items.sorted_by(item => Int(item.message))
}
